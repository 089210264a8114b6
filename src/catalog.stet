// The list of an index's scenes, and of where their patches are.
import bytes { Bytes }
import crc
import time { Date }
import ./grid { Cell, Rect }
import ./pages { Table }
import ./patch { Patch }

pub type Name = Text where is_name(it)

// A name has to be safe to print on a line.
pub fn is_name(text: Str) -> Bool {
  not text.is_blank() and not text.chars.any(char => char.is_unsafe_to_print())
}

// A patch, and where its bytes start in the file of ranges.
pub data Stored { patch: Patch, offset: Size }

// Whether the patch has a cell, if these are the bytes of the file of ranges.
pub spec fn Stored.has(self, file: [u8], cell: Cell) -> Bool {
  opaque

  patch.tile_of(cell) == @patch.tile
    and @patch.has(patch.bytes_between(file, @offset, file.size), patch.offset_of(cell))
}

// It has a patch for each tile in which it saw something.
pub data Scene { name: Name, date: Date, bounds: Rect, clear_count: Size, patches: List<Stored> }

// Whether the scene saw a cell clearly.
pub spec fn Scene.saw(self, file: [u8], cell: Cell) -> Bool {
  any stored in @patches { stored.has(file, cell) }
}

// Whether it saw nothing outside its bounds.
pub spec fn Scene.is_in_bounds(self, file: [u8]) -> Bool {
  every cell: Cell {
    if @saw(file, cell) { @bounds.has(cell) }
  }
}

// Scenes that were added one after another, and are described in the file of ranges (shelf.stet).
pub data Shelf { scene_count: Size, by_name: Table, by_tile: Table }

// A scene's id is its place in the order that they were added. Those on the shelves come first, and
// then the latest, which are in `scenes`. The catalog names nothing past `ranges_size` in the file
// of ranges. The bytes that it doesn't name may be another catalog's, or left by a failed add.
pub data Catalog { scenes: List<Scene> = [], ranges_size: Size = 0, shelves: List<Shelf> = [] }

pub Catalog is Bytes { is_saved = true }

// Every add has a scene, so this means that none has finished.
pub fn Catalog.is_empty(self) -> Bool { @scenes.is_empty() and @shelves.is_empty() }

// The first four bytes are the CRC-32C of the rest.
pub fn encode(catalog: Catalog) -> List<u8> {
  body = bytes.encode(catalog)
  concat([crc.crc32c(0, body).le_bytes(), body])
}

pub fn decode(file: [u8]) -> Catalog? {
  checksum = try file.le32(0)
  if crc.crc32c(0, file[4..]) != checksum { return none }
  bytes.try_decode<Catalog>(file[4..])
}

test "a catalog reads back, unless a bit is flipped" (catalog: Catalog, position: u16) {
  var file = encode(catalog)
  expect decode(file) == catalog
  file[Int(position) / 8 % file.size] ^= u8(1) << (position % 8)
  expect decode(file) is none
}
