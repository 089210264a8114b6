// Turns a scene's file into patches, ready to be stored.
import cores
import io
import parallel
import time { Date }
import ./grid { Rect }
import ./patch { Patch }
import ./pbm
import ./trace { Band, Traced }

pub data Encoded { patch: Patch, bytes: List<u8>, clear_count: Int }

// It has a patch for each tile in which it saw something, in the curve's order.
pub data Picture { bounds: Rect, date: Date?, tiles: List<Encoded> }

// A file up to this size fits in a core's cache, and isn't worth starting other cores for.
const small_file_size = 512 * 1024

// A longer header only means that the file is read whole.
const usual_header_size = 4096

pub fn read(path: Path) -> Picture {
  file = io.open(path)
  stat = file.stat()
  if stat.kind is :file and stat.size > small_file_size {
    streamed = file.fail_if_changed(
      () => read_in_bands(file)
    ) catch io.Error { reason: :changed, .. } {
      none
    }

    if streamed is some(picture) { return picture }
  }

  decode(file.read_all())
}

fn decode(file: [u8]) -> Picture {
  header = pbm.decode_header(file)
  bands = if header.is_binary_of_size(file.size) {
    trace.bands_in(header.bounds, file[header.size..])
  } else {
    trace.bands_in(header.bounds, pbm.decode(file).rows)
  }

  Picture { bounds: header.bounds, date: header.date, tiles: trace.tiles_of(bands).map(encode) }
}

// Bands are read in groups that share a buffer, and this many groups keep the cores evenly busy.
const max_groups = 12

// Traces each band as it's read, on several cores if they're free. Returns none unless the file is
// a sound binary PBM, and leaves it to `decode` to say what's wrong with any other.
fn read_in_bands(file: io.File) -> Picture? {
  start = try file.read_exact(0, usual_header_size)
  header = pbm.decode_header(start) catch _ { return none }
  if not header.is_binary_of_size(file.size()) { return none }

  bounds = header.bounds
  stride = pbm.row_size(bounds)
  grounds = trace.bands_of(bounds)
  groups = cores.map(grounds.chunks(grounds.size.ceil_div(max_groups)).list(), group => {
    var buffer = List<u8>()
    group.map(ground => {
      buffer.grow_to(ground.height * stride, 0)
      edit rows = buffer[..ground.height * stride]
      at = header.size + (ground.y - bounds.y) * stride
      if file.read_at(at, edit rows) < rows.size { fail file.error(:changed) }
      trace.band(ground, rows)
    })
  })

  var bands = List<Band>()
  for group in take groups { bands.append(group) }
  Picture { bounds, date: header.date, tiles: parallel.map(trace.tiles_of(bands), encode) }
}

fn encode(traced: Traced) -> Encoded {
  edges = traced.edges()
  (encoded, bytes) = patch.encode(edges, traced.tile)
  Encoded { patch: encoded, bytes, clear_count: cells_between(edges) }
}

simd fn cells_between(edges: [u32]) -> Int {
  require edges.size < 1 << 25

  var count = 0
  for i in 0..edges.size / 2 { count += Int(edges[2 * i + 1]) - edges[2 * i] }
  count
}
