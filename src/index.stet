// An index is a folder with two files. scenes.ranges has the patches one after another, and
// scenes.catalog says what they are.
//
// An add appends to the first, syncs it, and then replaces the second in one step. Bytes that a
// catalog has named never change, so a reader needs no lock.
import io
import parallel
import time { Date }
import ./catalog { Catalog, Name, Scene, Stored }
import ./cells { Cells }
import ./curve
import ./patch { Patch }
import ./pbm { Mask }
import ./trace

pub type Problem = no_index | damaged | name_taken(Text)

fn catalog_path(folder: Path) -> Path { "{folder}/scenes.catalog" }
fn ranges_path(folder: Path) -> Path { "{folder}/scenes.ranges" }

pub fn read_catalog(folder: Path) -> Catalog {
  file = io.read(catalog_path(folder)) catch io.Error { reason: :missing, .. } {
    fail Problem.no_index
  }

  catalog.decode(file) else fail Problem.damaged
}

// The file that patches are read from.
pub type Ranges { file: io.File }

pub fn open_ranges(folder: Path) -> Ranges { Ranges { file: io.open(ranges_path(folder)) } }

// Returns some of a patch's cells, including all that are wanted.
pub fn Ranges.read(self, stored: Stored, wanted: Cells) -> Cells {
  stored.patch.read(wanted, (at, size) => {
    @file.read_exact(stored.offset + at, size) else fail Problem.damaged
  }) catch patch.Damaged(_) {
    fail Problem.damaged
  }
}

// Scenes that are being added. Other adds wait until it's committed or dropped.
pub type Batch {
  folder: Path,
  _lock: io.Lock,
  ranges: io.File,
  contents: Catalog,
  by_name: Map<Text, Int>,
}

// Creates the index if there's none.
pub fn begin(folder: Path) -> Batch {
  io.make_folders(folder)
  lock = io.lock("{folder}/")
  contents = read_catalog(folder) catch Problem.no_index { Catalog {} }
  ranges = io.open_to_write(ranges_path(folder))
  if ranges.size() < contents.ranges_size { fail Problem.damaged }
  ranges.resize(contents.ranges_size)

  var by_name = Map<Text, Int>()
  for id, scene in contents.scenes { by_name[scene.name] = id }
  Batch { folder, _lock: lock, ranges, contents, by_name }
}

data Encoded { patch: Patch, bytes: List<u8>, clear_count: Int }

fn encode_tiles(mask: Mask) -> List<Encoded> {
  parallel.map(curve.squares_over(mask.bounds, patch.tile_level), square => {
    clear = trace.cells_in(mask, square)
    (encoded, bytes) = patch.encode(clear, patch.tile_at(square.start))
    Encoded { patch: encoded, bytes, clear_count: clear.count() }
  })
}

// Returns false if the index already has this very scene, so that an add can safely be repeated.
pub fn Batch.add(edit self, name: Name, date: Date, mask: Mask) -> Bool {
  var tiles = encode_tiles(mask)
  tiles.retain(tile => tile.clear_count > 0)
  if @by_name.get(name) is some(id) {
    known = @contents.scenes[id]
    if known.date == date and known.bounds == mask.bounds and @has_tiles(known, tiles) {
      return false
    }

    fail Problem.name_taken(name)
  }

  var patches = List<Stored>()
  for tile in tiles {
    @ranges.write_at(@contents.ranges_size, tile.bytes)
    patches.push(Stored { patch: tile.patch, offset: @contents.ranges_size })
    @contents.ranges_size += tile.bytes.size
  }

  clear_count = tiles.sum(tile => tile.clear_count)
  @by_name[name] = @contents.scenes.size
  @contents.scenes.push(Scene { name, date, bounds: mask.bounds, clear_count, patches })
  true
}

fn Batch.has_tiles(self, scene: Scene, tiles: [Encoded]) -> Bool {
  if scene.patches.size != tiles.size { return false }
  for i, stored in scene.patches {
    if stored.patch != tiles[i].patch { return false }

    // The checksums match, so if the bytes don't, it's the stored ones that are wrong.
    if @ranges.read_exact(stored.offset, stored.patch.size) != tiles[i].bytes {
      fail Problem.damaged
    }
  }

  true
}

pub fn Batch.commit(take self) {
  // The catalog is never saved before the ranges that it names are safely on the disk.
  claim before io.save(_, _) { io.File.sync returned _ }

  @ranges.sync()
  io.save(catalog_path(@folder), catalog.encode(@contents))
}
