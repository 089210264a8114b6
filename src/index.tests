import random
import system { FakeDisk }
import ./area { Area, Parcel }
import ./plain

with Fs, Disk, FileInfo, FileControl = FakeDisk.new()

// A scene as the tests remember it, in a plain list.
data Kept { name: Name, date: Date, bounds: Rect, tiles: List<Encoded> }

fn encoded(edges: [u32], tile: patch.Tile) -> Encoded {
  (described, bytes) = patch.encode(edges, tile)
  Encoded { patch: described, bytes, clear_count: edges.size / 2 }
}

// The tiles that a rectangle reaches, in the curve's order.
fn tiles_under(ground: Rect) -> List<Int> {
  var tiles = List<Int>()
  for y in ground.y / 4096..=(ground.bottom() - 1) / 4096 {
    for x in ground.x / 4096..=(ground.right() - 1) / 4096 {
      tiles.push(plain.number_of(4096 * x, 4096 * y) >> 24)
    }
  }

  tiles.sorted()
}

// Its sides are at or beside those of tiles, around the middle of the grid, where the curve jumps.
fn any_rect(edit rng: random.Rng) -> Rect {
  var sides = [0; 4]
  for edit at in sides {
    at = (1 << 23) + 4096 * rng.between(-2, 2) + rng.between(-1, 1)
  }

  (x, y) = (min(sides[0], sides[1]), min(sides[2], sides[3]))
  Rect { x, y, width: max(sides[0], sides[1]) - x + 1, height: max(sides[2], sides[3]) - y + 1 }
}

fn any_scene(name: Name, edit rng: random.Rng) -> Kept {
  bounds = any_rect(edit rng)
  var tiles = List<Encoded>()
  for tile in tiles_under(bounds) {
    start = u32(rng.below(1 << 20))
    if rng.chance(0.5) { tiles.push(encoded([start, start + 1], tile)) }
  }

  Kept { name, date: Date.from_day_number(rng.between(-2, 2)), bounds, tiles }
}

data GaveUp {}

// Returns how many were new.
fn add_all(scenes: [Kept], commits: Bool = true) -> Int {
  var added = 0
  add_batch("ix", (take batch, ranges) => {
    for scene in scenes {
      added += Int(batch.add(ranges, scene.name, scene.date, scene.bounds, scene.tiles))
    }

    if not commits { fail GaveUp {} }
    batch
  }) catch GaveUp(_) {}

  added
}

fn read_back(scene: Scene, ranges: Ranges) -> Kept {
  tiles = scene.patches.map(stored => Encoded {
    patch: stored.patch,
    bytes: ranges.fetch(stored.offset, stored.patch.size),
    clear_count: 0,
  })

  Kept { name: scene.name, date: scene.date, bounds: scene.bounds, tiles }
}

// Leaves out all but these tiles, and then the scenes that have none.
fn within(scenes: [Kept], tiles: [Int]) -> List<Kept> {
  scenes
    .map(scene => {
      left = scene.tiles.filter(tile => tiles.has(tile.patch.tile))
      Kept { ..scene, tiles: left.map(tile => Encoded { ..tile, clear_count: 0 }) }
    })
    .filter(scene => not scene.tiles.is_empty())
}

fn Ranges.scenes_in(self, contents: Catalog, ground: Rect) -> List<Scene> {
  @scenes_over(contents, ground, Area.of([Parcel { shape: :rect(ground) }]).tiles())
}

fn expect_scenes_over(ground: Rect, kept: [Kept]) {
  (contents, ranges) = open("ix")
  found = ranges.scenes_in(contents, ground).map(scene => read_back(scene, ranges))
  tiles = tiles_under(ground)
  expect within(found, tiles) == within(kept.filter(scene => scene.bounds.overlaps(ground)), tiles)
}

type SceneCount = Int where 1 <= it <= 40
type Step = add(SceneCount) | give_up(SceneCount) | add_again
type Steps = List<Step> where it.size <= 8

fn expect_plain_index(steps: [Step], seed: Int) {
  var rng = random.new(seed), kept = List<Kept>()
  for step in steps {
    match step {
      :add(count) | :give_up(count) => {
        scenes = List.filled_by(count, i => any_scene("s{kept.size + i}", edit rng))
        expect add_all(scenes, commits: step is :add(_)) == count
        if step is :add(_) { kept.extend(scenes) }
      }
      :add_again => if not kept.is_empty() { expect add_all(kept) == 0 }
    }

    if kept.is_empty() {
      expect all_scenes("ix") fails :no_index
      continue
    }

    expect all_scenes("ix").map(scene => (scene.name, Int(scene.clear_count)))
      == kept.map(scene => (scene.name, scene.tiles.size))
    for _ in 0..3 { expect_scenes_over(any_rect(edit rng), kept) }
  }
}

test "the index gives back each scene that reaches an area, in the order added" (
  steps: Steps,
  seed: Int,
) {
  set_time_limit(120s)
  expect_plain_index(steps, seed)
}

test "the index gives back its scenes from several shelves, and after they've all been merged" {
  set_time_limit(120s)
  (last, shelf_sizes) = each((2, [120, 35, 15].list()), (20, [190].list()))
  expect_plain_index([40, 40, 40, 35, 15, last].map(count => Step.add(count)), 1)
  expect open("ix").0.shelves.map(each => Int(each.scene_count)) == shelf_sizes
}

test "two names with the same key on a shelf are different scenes" {
  expect shelf.name_key("wcjifoae") == shelf.name_key("ccaoacux")
  var rng = random.new(1)
  (first, second) = (any_scene("wcjifoae", edit rng), any_scene("ccaoacux", edit rng))
  for round, scene in [first, second] {
    others = List.filled_by(49, i => any_scene("s{round}-{i}", edit rng))
    expect add_all([scene].list() + others) == 50
  }

  expect open("ix").0.scenes.is_empty()
  expect add_all([first, second]) == 0
}

test "patches that are larger than a write, or that fill one, land where the catalog says" {
  set_time_limit(120s)
  bounds = Rect { x: 0, y: 0, width: 4096, height: 4096 }
  counts = [2, 300_000, 2, 150_000, 150_000, 2]
  scenes = List.filled_by(counts.size, i => {
    edges = List.filled_by(counts[i], k => u32(i + k * (i + 1)))
    Kept { name: "s{i}", date: Date.from_day_number(0), bounds, tiles: [encoded(edges, 0)] }
  })

  expect add_all(scenes) == 6
  expect_scenes_over(bounds, scenes)
}

fn scene_with_edges(name: Name, count: Int) -> Kept {
  bounds = Rect { x: 0, y: 0, width: 4096, height: 4096 }
  tiles = [encoded(List.filled_by(count, k => u32(k)), 0)].list()
  Kept { name, date: Date.from_day_number(0), bounds, tiles }
}

test "a scene survives if it's added after bytes whose sync failed, and that couldn't be cut off" {
  first = scene_with_edges("first", each(2, 4000))
  lost = scene_with_edges("lost", each(2, 5000))
  last = scene_with_edges("last", 2)
  _ = add_all([first])
  Disk.truncate_and_reopen.answer_next(:failed(:other))
  expect add_batch("ix", (take batch, ranges) => {
    _ = batch.add(ranges, lost.name, lost.date, lost.bounds, lost.tiles)
    Fs.failing_syncs = 1
    batch
  }) fails io.Error { .. }

  expect Fs.has_lost_writes()

  // An add that writes nothing mustn't come to rely on those bytes either.
  named_size = open("ix").0.ranges_size
  expect add_all([first]) == 0 and open("ix").0.ranges_size == named_size

  _ = add_all([last])
  Disk.restart(each(0..4))
  expect_scenes_over(first.bounds, [first, last])
}

test "adding a scene again notices if its stored bytes are damaged" {
  bounds = Rect { x: 0, y: 0, width: 1, height: 1 }
  scene = Kept { name: "s", date: Date.from_day_number(0), bounds, tiles: [encoded([0, 1], 0)] }
  _ = add_all([scene])
  Fs.files["ix/scenes.ranges"][13] ^= 2
  expect add_all([scene]) fails :damaged
}

test "ranges that are cut short after the index is opened are damage" {
  bounds = Rect { x: 0, y: 0, width: 1, height: 1 }
  tiles = [encoded([0, 1], 0)].list()
  _ = add_all(List.filled_by(30, i => Kept {
    name: "s{i}",
    date: Date.from_day_number(0),
    bounds,
    tiles,
  }))

  (contents, ranges) = open("ix")
  stored = ranges.scenes_in(contents, bounds)[0].patches[0]

  // This leaves the right bytes in the reader's buffer, where a short read mustn't pass for them.
  var reader = patch.Reader()
  ranges.read(stored, [0], edit reader)

  io.open_to_write("ix/scenes.ranges").resize(stored.patch.size - 1)
  expect ranges.read(stored, [0], edit reader) fails :damaged
  expect ranges.scenes_in(contents, bounds) fails :damaged
}
