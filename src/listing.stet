// Writes packed rectangles out as lines of text, from north to south.
import arrays
import ./links
import ./sheet { Cuts, Extent, Packed }

// A run, with the rectangles and slots that it refers to.
pub data Strand { rank: Size, x: Size, y: Size, rects: [Packed], slots: [Extent] }

// Returns the runs of every job, by scene and then from north to south and west to east.
pub fn strands_of(jobs: [Cuts]) -> List<Strand> {
  var strands = List<Strand>()
  strands.reserve_exact(jobs.sum(cuts => cuts.runs.size))
  for cuts in jobs {
    for run in cuts.runs {
      rects = cuts.rects[run.from..run.to]
      strands.push(Strand {
        rank: run.rank,
        x: run.x,
        y: run.y,
        rects,
        slots: cuts.slots[run.first_slot..],
      })
    }
  }

  strands.sort_by_int(
    strand => (strand.rank << 30) | (strand.y >> links.level << 15) | (strand.x >> links.level)
  )
  strands
}

// Whether two strands are one scene's in one row of sheets, and so have lines to interleave.
pub fn Strand.is_level_with(self, other: Strand) -> Bool { @rank == other.rank and @y == other.y }

// Text so far is `bytes[..size]`. The rest is room, so that numbers can be written a word at a
// time.
pub type Listing { bytes: List<u8> = [], size: Size = 0, sorted: List<u64> = [] }

// Few lines are longer than this, so it's what is set aside for each.
const usual_line_size = 20

pub fn Listing.new(line_count: Size) -> Listing {
  Listing { bytes: List.filled(line_count * usual_line_size + 1024, 0) }
}

pub fn Listing.into_bytes(take self) -> List<u8> {
  var bytes = take @bytes
  bytes.truncate(@size)
  bytes
}

pub fn Listing.add(edit self, text: Str) {
  @bytes.grow_to(@size + text.size, 0)
  @bytes[@size..@size + text.size].copy_from(text)
  @size += text.size
}

// Two blanks, four numbers of 8 digits, a mark after each, and a word that may be written past
// that.
const line_room = 48

// Adds a line for each rectangle of some strands, which are level with each other.
pub simd fn Listing.add_rects(edit self, strands: [Strand]) {
  count = sort_by_row(strands, edit @sorted)
  top = strands[0].y
  var size = @size
  for item in @sorted[..count] {
    strand = strands[Int(item >> 32)]
    rect = u32.wrap(item)
    if @bytes.size < size + line_room { @bytes.grow_to(size + 4096, 0) }
    edit line = @bytes[size..size + line_room]
    line.store_le16(0, 0x2020)
    after_x = put_number(edit line, 2, strand.x + sheet.x_of(rect), ',')
    after_y = put_number(edit line, after_x, top + sheet.y_of(rect), ',')
    if sheet.slot_of(rect) is some(slot) {
      extent = strand.slots[slot]
      if extent.width == 0 { continue }
      after_width = put_number(edit line, after_y, extent.width, 'x')
      size += put_number(edit line, after_width, extent.height, '\n')
    } else {
      ending = line_endings[sheet.size_code_of(rect)]
      line.store_le64(after_y, ending)
      size += after_y + Int(ending >> 61)
    }
  }

  @size = size
}

// A counting sort. Each item is a strand's position and one of its rectangles. Returns how many.
inline fn sort_by_row(strands: [Strand], edit sorted: List<u64>) -> Size {
  var next = [0; 512], count = 0
  for strand in strands {
    for rect in strand.rects { next[sheet.y_of(rect)] += 1 }
  }

  for edit at in next { count += replace(edit at, count) }
  sorted.grow_to(count, 0)
  for i, strand in strands {
    for rect in strand.rects {
      edit at = next[sheet.y_of(rect)]
      sorted[at] = (u64(i) << 32) | rect
      at += 1
    }
  }

  count
}

// For each size code, text such as "12x3" and a line's end. The highest three bits are its length.
const line_endings: [u64; 4096] = arrays.filled_by(code => {
  text = "{code / 64 + 1}x{code % 64 + 1}\n"
  text.bytes.load_le64_padded() | (u64(text.size) << 61)
})

// The four digits of each number below 10,000, from 0 to 9, with the first in the lowest byte.
const digits: [u32; 10_000] = arrays.filled_by(n => n.zero_pad(4).bytes.load_le32(0) ^ 0x3030_3030)

// Writes a number and a mark after it, and returns where they end.
inline fn put_number(edit line: [u8], at: Int, number: Int, mark: u8) -> Int {
  require 0 <= number < 100_000_000

  all = u64(digits[number / 10_000]) | (u64(digits[number % 10_000]) << 32)
  zero_bits = (all | (1 << 56)).trailing_zeros() & 56
  line.store_le64(at, (all | 0x3030_3030_3030_3030) >> zero_bits)
  end = at + 8 - zero_bits / 8
  line[end] = mark
  end + 1
}
