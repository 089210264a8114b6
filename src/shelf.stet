// Keeps the descriptions of many scenes, so that a command reads only those that it needs.
//
// A shelf is two tables of cards. One has a card for each scene, keyed by a hash of its name. The
// other has a card for each patch, keyed by its tile. A card's numbers are little-endian:
//
//   scene  its u64 id, its date as an i32 day number, its bounds as four u32s, its u64 count of
//          clear cells and its u32 count of patches
//   patch  its tile, segment count, size and checksum as u32s, and its u64 offset
//   name   the rest of the card
import crc
import time { Date, DayNumber }
import ./catalog { Name, Scene, Shelf, Stored }
import ./grid { Rect }
import ./pages
import ./patch { Patch, Tile }

const scene_size = 40
const patch_size = 24

pub fn name_key(name: Str) -> u32 { crc.crc32c(0, name) }

// Which card goes where in a table.
data Slot { key: u32, scene: Size, patch: u32 = 0 }

// Passes a shelf's bytes to `put`, for the file to have from `offset` on. The scenes' ids count up
// from `first_id`.
pub fn write<E>(scenes: [Scene], first_id: Size, offset: Size, put: fn([u8]) fails E) -> Shelf
    fails E {
  var slots = List.filled_by(scenes.size, i => Slot { key: name_key(scenes[i].name), scene: i })
  slots.sort_by_int(slot => slot.key)
  by_name = pages.write(
    slots,
    offset,
    slot => slot.key,
    (slot, edit page) => {
      scene = scenes[slot.scene]
      put_card(first_id + slot.scene, scene, scene.patches, edit page)
    },
    put,
  )

  slots.clear()
  for i, scene in scenes {
    for j, stored in scene.patches {
      slots.push(Slot { key: u32(stored.patch.tile), scene: i, patch: u32(j) })
    }
  }

  slots.sort_by_int(slot => slot.key)
  by_tile = pages.write(
    slots,
    by_name.end(),
    slot => slot.key,
    (slot, edit page) => {
      scene = scenes[slot.scene]
      put_card(first_id + slot.scene, scene, scene.patches[slot.patch..slot.patch + 1], edit page)
    },
    put,
  )

  Shelf { scene_count: scenes.size, by_name, by_tile }
}

fn put_card(id: Size, scene: Scene, patches: [Stored], edit bytes: List<u8>) {
  bytes.put_le64(u64(id))
  bytes.put_le32(u32.wrap(scene.date.day_number()))
  for number in [scene.bounds.x, scene.bounds.y, scene.bounds.width, scene.bounds.height] {
    bytes.put_le32(u32(number))
  }

  bytes.put_le64(u64(scene.clear_count))
  bytes.put_le32(u32(patches.size))
  for stored in patches {
    Patch { tile, segment_count, size, checksum } = stored.patch
    for number in [u32(tile), segment_count, size, checksum] { bytes.put_le32(number) }
    bytes.put_le64(u64(stored.offset))
  }

  bytes.extend(scene.name)
}

// Returns a card's id and scene, or none if it makes no sense.
pub fn decode_card(card: [u8]) -> (Size, Scene)? {
  bounds = try bounds_on(card)
  name_at = scene_size + patch_size * Int(card.load_le32(36))
  name = try (try card.slice(name_at, card.size)).utf8()

  var patches = List<Stored>()
  for at in scene_size..name_at by patch_size {
    patch = Patch {
      tile: try Tile.of(card.load_le32(at)),
      segment_count: card.load_le32(at + 4),
      size: card.load_le32(at + 8),
      checksum: card.load_le32(at + 12),
    }

    patches.push(Stored { patch, offset: try Size.of(card.load_le64(at + 16)) })
  }

  scene = Scene {
    name: try Name.of(name),
    date: Date.from_day_number(try DayNumber.of(i32.wrap(card.load_le32(8)))),
    bounds,
    clear_count: try Size.of(card.load_le64(28)),
    patches,
  }

  (try Size.of(card.load_le64(0)), scene)
}

// Most of a tile's scenes miss a small area, which this shows without decoding the rest.
pub fn bounds_on(card: [u8]) -> Rect? {
  if card.size < scene_size { return none }
  Rect.of(card.load_le32(12), card.load_le32(16), card.load_le32(20), card.load_le32(24))
}

test "a card reads back" (id: Size, scene: Scene) {
  var card = List<u8>()
  put_card(id, scene, scene.patches, edit card)
  expect decode_card(card) == (id, scene)
}

test "no card makes the decoder panic" (card: List<u8>) { _ = decode_card(card) }
