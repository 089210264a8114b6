// An index is a folder with two files. scenes.ranges has the patches and the shelves one after
// another, and scenes.catalog says what they are.
//
// An add appends to the first, syncs it, and then replaces the second in one step. Bytes that a
// catalog has named never change, so a reader needs no lock.
//
// Other catalogs may name bytes that this folder's doesn't, as a hard-linked copy's does. So an add
// locks the file of ranges as well as the folder, and leaves alone all that it finds there.
//
// The first add saves an empty catalog before it makes the other file. So ranges with no catalog
// are never left by an add that didn't finish, and always mean damage.
//
// A command opens the folder once, and reaches both files through it. So it keeps to one index,
// even if another takes its name meanwhile.
part proofs/index

import io
import system { Disk }
import time { Date }
import ./blocks
import ./catalog { Catalog, Name, Scene, Shelf, Stored }
import ./cells { CellRanges }
import ./grid { Cell, Rect }
import ./intake { Encoded }
import ./pages { Table }
import ./patch
import ./shelf

pub type Problem = no_index | damaged | name_taken(Text)

const catalog_name = "scenes.catalog"
const ranges_name = "scenes.ranges"

fn read_catalog_file(folder: io.Folder) -> Catalog? {
  file = folder.read(catalog_name) catch io.Error { reason: :missing, .. } { return none }
  catalog.decode(file) else fail Problem.damaged
}

// Returns none if no add has ever begun in this folder.
fn saved_catalog(folder: io.Folder) -> Catalog? {
  claim if succeeds and result is none { io.Folder.exists returned false }

  if read_catalog_file(folder) is some(contents) { return contents }
  if not folder.exists(ranges_name) { return none }

  // The first add may have made both files just now. Otherwise the catalog has been lost.
  read_catalog_file(folder) else fail Problem.damaged
}

// The file that patches and shelves are read from.
pub type Ranges { file: io.File }

fn Ranges.new(take file: io.File, contents: Catalog) -> Ranges {
  if file.size() < contents.ranges_size { fail Problem.damaged }
  Ranges { file }
}

// Opens an index to read it.
pub fn open(path: Path) -> (Catalog, Ranges) {
  folder = io.Folder.open_to_read(path) catch io.Error { reason: :missing, .. } {
    fail Problem.no_index
  }

  contents = saved_catalog(folder) else fail Problem.no_index
  if contents.is_empty() { fail Problem.no_index }
  file = folder.open(ranges_name) catch io.Error { reason: :missing, .. } { fail Problem.damaged }

  ranges = Ranges(file, contents)
  (contents, ranges)
}

fn Ranges.fetch(self, at: Int, size: Int) -> List<u8> {
  @file.read_exact(at, size) else fail Problem.damaged
}

// Whether every read of the file has agreed with these bytes.
pub spec fn Ranges.holds(self, file: [u8]) -> Bool { io.holds(@file.name, file) }

// Whether some ranges have only a patch's cells, and have all of those in the wanted blocks.
pub spec fn has_read(edges: [u32], stored: Stored, wanted: [u32], file: [u8]) -> Bool {
  every cell: Cell {
    offset = patch.offset_of(cell)
    if patch.tile_of(cell) == stored.patch.tile
        and (patch.in_ranges(edges, offset) or patch.is_wanted(wanted, blocks.cell_count, offset)) {
      patch.in_ranges(edges, offset) == stored.has(file, cell)
    }
  }
}

// Has a reader read some of a patch's ranges, including all that are in the wanted blocks.
pub fn Ranges.read(self, stored: Stored, wanted: [u32], edit reader: patch.Reader) {
  proved require patch.are_in_order(wanted)
  claim if succeeds { patch.are_ranges(reader.found()) }
  claim every file: List<u8> {
    if succeeds and @holds(file) { has_read(reader.found(), stored, wanted, file) }
  }

  reader.read(
    @file, stored.offset, stored.patch, wanted, blocks.cell_count,
  ) catch patch.Damaged(_) {
    fail Problem.damaged
  }
}

fn Ranges.each_card(
  self,
  table: Table,
  wants: fn(Int, Int) -> Bool,
  visit: fn([u8]) fails Problem,
) {
  table.read(wants, (at, size) => @fetch(at, size), card => visit(card)) catch patch.Damaged(_) {
    fail Problem.damaged
  }
}

fn decode_card(card: [u8]) -> (Size, Scene) { shelf.decode_card(card) else fail Problem.damaged }

// Returns a shelf's scenes in the order that they were added.
fn Ranges.unshelve(self, from: Shelf) -> List<Scene> {
  var cards = List<(Size, Scene)>()
  @each_card(from.by_name, (_, _) => true, card => cards.push(decode_card(card)))
  if cards.size != from.scene_count { fail Problem.damaged }
  in_order(cards)
}

// Sorts cards by their ids, and joins those of one scene.
fn in_order(take cards: List<(Size, Scene)>) -> List<Scene> {
  claim any ids: List<Size> { are_joined(result, ids, cards, cards.size) }

  cards.sort_by_int(card => card.0)
  spec sorted = cards
  spec var ids: List<Size> = []
  var scenes = List<Scene>(), last_id = -1
  scenes.reserve(cards.size)
  for done, card in take cards {
    invariant are_joined(scenes, ids, sorted, done)
      and last_id == if done == 0 { -1 } else { sorted[done - 1].0 }

    spec (earlier, earlier_ids) = (scenes, ids)
    (id, scene) = take card
    if id == last_id {
      scenes[scenes.size - 1].patches.extend(scene.patches)
      proof joins_card(scenes, earlier, ids, sorted, done)
    } else {
      scenes.push(scene)
      spec ids = ids + [id]
      proof adds_card(earlier, earlier_ids, sorted, done)
    }

    last_id = id
  }

  prove are_joined(scenes, ids, old cards, (old cards).size)
  scenes
}

// Whether there's a scene for each of the first few cards' ids, in their order. It's described as
// on one of its cards, and has just the patches that are on them.
spec fn are_joined(scenes: [Scene], ids: [Size], cards: [(Size, Scene)], count: Int) -> Bool {
  ids.size == scenes.size
    and count <= cards.size
    and (every j in 0..ids.size {
      every i in 0..j { ids[i] < ids[j] }
    })
    and (every c in 0..count {
      any i in 0..ids.size { ids[i] == cards[c].0 and has_patches(scenes[i], cards[c].1) }
    })
    and (every i in 0..ids.size {
      any c in 0..count { cards[c].0 == ids[i] and are_alike(scenes[i], cards[c].1) }
    })
    and every i in 0..ids.size {
      every stored in scenes[i].patches {
        any c in 0..count { cards[c].0 == ids[i] and cards[c].1.patches.has(stored) }
      }
    }
}

spec fn has_patches(scene: Scene, card: Scene) -> Bool {
  every stored in card.patches { scene.patches.has(stored) }
}

spec fn are_alike(a: Scene, b: Scene) -> Bool {
  a.name == b.name and a.date == b.date and a.bounds == b.bounds
}

// Returns every scene, in the order that they were added.
pub fn all_scenes(folder: Path) -> List<Scene> {
  (contents, ranges) = open(folder)
  contents.shelves.flat_map(each => ranges.unshelve(each)) + contents.scenes
}

// Returns the scenes that may have seen some of this ground in these tiles, in the order that they
// were added. Their patches in other tiles may be left out.
pub fn Ranges.scenes_over(self, contents: Catalog, ground: Rect, tiles: CellRanges) -> List<Scene> {
  var cards = List<(Size, Scene)>()
  for each in contents.shelves {
    @each_card(
      each.by_tile,
      (first, end) => patch.has_tile_in(tiles, first, end),
      card => {
        bounds = shelf.bounds_on(card) else fail Problem.damaged
        if bounds.overlaps(ground) { cards.push(decode_card(card)) }
      },
    )
  }

  var scenes = in_order(cards)
  scenes.append(contents.scenes.filter(scene => scene.bounds.overlaps(ground)))
  scenes
}

// Scenes that are being added. It's only lent the file of ranges, which has to stay open and locked
// if a failure drops the batch.
pub unique type Batch {
  contents: Catalog,
  by_name: Map<Text, Int>,   // The position of each scene that isn't on a shelf.
  found_size: Size,          // How many bytes the file had before this add.
  end: Size,                 // Where the next byte goes.
  unwritten: List<u8> = [],  // The last of the bytes before `end`.
}
  // It only ever writes after the bytes that it found.
  claim @end - @unwritten.size >= @found_size
  claim every method { @found_size == old @found_size }

// Adds all of the scenes that `fill` puts in the batch, or none. It creates the index if there's
// none, and other adds wait until it ends.
pub fn add_batch<E>(path: Path, fill: fn(take Batch, Ranges) -> Batch fails E)
    fails E | Problem | io.Error {
  // It only cuts off its own bytes, and never once a catalog may name them. Until then, it cuts
  // them off whenever it fails.
  claim before Disk.truncate_and_reopen(_, size) {
    save_catalog never called and any begin returned begun { size == begun.0.found_size }
  }

  claim if fails {
    after begin returned _ { save_catalog called or Disk.truncate_and_reopen called }
  }

  claim never uses files except [
    io.Folder.open_or_create,
    io.Folder.lock,
    begin,
    fill,
    Batch.finish,
    Disk.truncate_and_reopen,
    save_catalog,
  ]

  // The catalog is never saved before the ranges that it names are safely on the disk.
  claim before save_catalog { Batch.finish returned _ }

  folder = io.Folder.open_or_create(path)
  _lock = folder.lock()
  (batch, ranges) = begin(folder)
  found_size = batch.found_size
  contents = fill(batch, ranges).finish(ranges) catch e {
    // Unlike `resize`, this works after a failed sync. If it fails too, the space is just wasted.
    _ = Disk.truncate_and_reopen(ranges.file.handle, found_size)
    fail e
  }

  save_catalog(folder, contents)
}

fn save_catalog(folder: io.Folder, contents: Catalog) {
  folder.save(catalog_name, catalog.encode(contents))
}

fn start_catalog(folder: io.Folder) -> Catalog {
  folder.save(catalog_name, catalog.encode(Catalog {}))
  Catalog {}
}

const disk_block_size = 4096

// Where an add starts to write. Bytes past its catalog's may be from an add whose sync failed. The
// disk may then lose the rest of their last block too, even if that's written and synced later.
fn first_free(contents: Catalog, file_size: Size) -> Size {
  if file_size == contents.ranges_size { file_size } else { file_size.round_up(disk_block_size) }
}

fn begin(folder: io.Folder) -> (Batch, Ranges) {
  // Any catalog may name the bytes that are there, so they're all counted once no other add can be
  // writing, and none is cut off.
  claim if succeeds {
    last io.File.size(_) returned size and size == result.0.found_size
  }

  claim if succeeds {
    io.File.lock returned _ and after io.File.lock returned _ { io.File.size returned _ }
  }

  claim never uses files except [files.read, io.Folder.save, io.Folder.open_to_write, io.File.lock]

  // It starts a new index only where there were no ranges at all.
  claim before io.Folder.save {
    last saved_catalog returned none and io.Folder.exists returned false
  }

  // The ranges are never there without a catalog.
  claim before io.Folder.open_to_write {
    saved_catalog returned some(_) or io.Folder.save returned _
  }

  contents = saved_catalog(folder) else start_catalog(folder)
  file = folder.open_to_write(
    ranges_name,
    create: contents.is_empty(),
  ) catch io.Error { reason: :missing, .. } {
    fail Problem.damaged
  }

  file.lock()
  ranges = Ranges(file, contents)
  found_size = ranges.file.size()

  var by_name = Map<Text, Int>()
  for i, scene in contents.scenes { by_name[scene.name] = i }
  end = first_free(contents, found_size)
  (Batch { contents, by_name, found_size, end }, ranges)
}

// Returns false if the index already has this very scene, so that an add can safely be repeated.
pub fn Batch.add(
  edit self,
  ranges: Ranges,
  name: Name,
  date: Date,
  bounds: Rect,
  tiles: [Encoded],
) -> Bool {
  claim before io.File.write_at(_, at, _) { at >= old @found_size }
  claim never uses files except [files.read, io.File.write_at]

  // A scene is only left out if the index has one of that name with the same cells.
  claim if succeeds and not result {
    Batch.scene_named returned some(_) and Batch.has_tiles returned true
  }

  // The earlier scenes stay as they are, and a new one comes after them.
  claim @contents.shelves == old @contents.shelves
    and (old @contents.scenes).is_prefix_of(@contents.scenes)
  claim if succeeds and result {
    @contents.scenes.size == old @contents.scenes.size + 1
      and @contents.scenes.last() is some(added)
      and (added.name, added.date, added.bounds) == (name, date, bounds)
      and added.patches.map(stored => stored.patch) == tiles.map(tile => tile.patch)
  }

  if @scene_named(ranges, name) is some(known) {
    @flush(ranges)
    if known.date == date and known.bounds == bounds and @has_tiles(ranges, known, tiles) {
      return false
    }

    fail Problem.name_taken(name)
  }

  var patches = List<Stored>()
  for tile in tiles {
    patches.push(Stored { patch: tile.patch, offset: @end })
    @append(ranges, tile.bytes)
  }

  clear_count = tiles.sum(tile => tile.clear_count)
  @by_name[name] = @contents.scenes.size
  @contents.scenes.push(Scene { name, date, bounds, clear_count, patches })
  true
}

// Patches are gathered into writes of about this size.
const write_size = 256 * 1024

fn Batch.append(edit self, ranges: Ranges, bytes: [u8]) {
  if @unwritten.size + bytes.size > write_size { @flush(ranges) }
  if bytes.size > write_size { ranges.file.write_at(@end, bytes) } else { @unwritten.extend(bytes) }

  @end += bytes.size
  @contents.ranges_size = @end
}

fn Batch.flush(edit self, ranges: Ranges) {
  ranges.file.write_at(@end - @unwritten.size, @unwritten)
  @unwritten.clear()
}

fn Batch.scene_named(self, ranges: Ranges, name: Name) -> Scene? {
  if @by_name.get(name) is some(i) { return @contents.scenes[i] }

  key = Int(shelf.name_key(name))
  var found: Scene? = none
  for each in @contents.shelves {
    ranges.each_card(
      each.by_name,
      (first, end) => first <= key < end,
      card => {
        (_, scene) = decode_card(card)
        if scene.name == name { found = scene }
      },
    )
  }

  found
}

fn Batch.has_tiles(self, ranges: Ranges, scene: Scene, tiles: [Encoded]) -> Bool {
  if scene.patches.size != tiles.size { return false }
  for i, stored in scene.patches {
    if stored.patch != tiles[i].patch { return false }

    // The checksums match, so if the bytes don't, it's the stored ones that are wrong.
    if ranges.fetch(stored.offset, stored.patch.size) != tiles[i].bytes { fail Problem.damaged }
  }

  true
}

// Every command decodes the whole catalog, so it keeps at most this many scenes and patches.
const max_unshelved = 48

// Moves the catalog's scenes to a new shelf. That replaces the last few shelves if they're small,
// so each is over twice the size of the next, and there are never many.
fn Batch.shelve(edit self, ranges: Ranges) {
  var scenes = @contents.scenes.take()
  while @contents.shelves.last() is some(last) and last.scene_count <= 2 * scenes.size {
    scenes = ranges.unshelve(last) + scenes
    @contents.shelves.pop()
  }

  first_id = @contents.shelves.sum(each => each.scene_count)
  filled = shelf.write(scenes, first_id, @end, bytes => @append(ranges, bytes))
  @contents.shelves.push(filled)
}

// Puts all of the batch's bytes safely on the disk, and returns the catalog that names them.
fn Batch.finish(take self, ranges: Ranges) -> Catalog {
  claim if succeeds { io.File.sync returned _ }
  claim before io.File.write_at(_, at, _) { io.File.sync never called and at >= @found_size }
  claim never uses files except [files.read, io.File.write_at, io.File.sync]

  if @contents.scenes.sum(scene => 1 + scene.patches.size) > max_unshelved { @shelve(ranges) }
  @flush(ranges)
  prove @unwritten.is_empty()  // So the sync covers every byte that the catalog names.
  ranges.file.sync()
  @contents
}
