// Writes packed rectangles out as lines of text, from north to south.
import ./links
import ./sheet { Cuts, Run }

// Returns the runs of every job, by scene and then from north to south and west to east.
pub fn in_order(jobs: [Cuts]) -> List<read Run> {
  // So each scene's runs come together, under one heading.
  claim every j in 0..result.size {
    every i in 0..j { result[i].rank <= result[j].rank }
  }

  var runs = List<read Run>()
  runs.reserve_exact(jobs.sum(cuts => cuts.runs.size))
  for cuts in jobs {
    for run in cuts.runs { runs.push(run) }
  }

  runs.sort_by_int(run => sort_key(run))
  runs
}

fn sort_key(run: Run) -> Int {
  claim result / (1 << 30) == run.rank and result >= 0

  (run.rank << 30) + run.y / links.side * (1 << 15) + run.x / links.side
}

// Whether two runs are one scene's in one row of sheets, and so have lines to interleave.
pub fn are_level(a: Run, b: Run) -> Bool { a.rank == b.rank and a.y == b.y }

// Runs were made long ago and far apart, so this saves waiting for each when its turn comes.
pub fn prefetch(run: Run) {
  for at in 0..run.rects.size by 16 { run.rects.prefetch(at) }
  for at in 0..run.slots.size by 8 { run.slots.prefetch(at) }
}

// Text so far is `bytes[..size]`. The rest is room, so that numbers can be written a word at a
// time.
pub type Listing { bytes: List<u8> = [], size: Size = 0, sorted: List<u64> = [] }

// Few lines are longer than this, so it's what is set aside for each.
const usual_line_size = 20

pub fn Listing.new(line_count: Size) -> Listing {
  Listing { bytes: List.filled(line_count * usual_line_size + group_size * line_room, 0) }
}

pub fn Listing.into_bytes(take self) -> List<u8> {
  var bytes = take @bytes
  bytes.truncate(@size)
  bytes
}

pub fn Listing.add(edit self, text: Str) {
  @bytes.grow_to(@size + text.size, 0)
  @bytes[@size..@size + text.size].copy_from(text)
  @size += text.size
}

// Two blanks, four numbers of 8 digits, a mark after each, and a word that may be written past
// that.
const line_room = 48

// Numbers are turned into text this many at a time.
const group_size = 32

// Adds a line for each rectangle of some runs, which are level with each other.
pub simd fn Listing.add_rects(edit self, runs: [read Run]) {
  count = sort_by_row(runs, edit @sorted)
  top = u32(runs[0].y)
  for first in 0..count by group_size {
    group = @sorted[first..first + group_size]
    var xs = [u32(0); 32], ys = [u32(0); 32]
    for k in 0..group_size {
      xs[k] = u32.wrap(group[k] >> 32) | sheet.x_of(u32.wrap(group[k]))
    }

    for k in 0..group_size { ys[k] = top | sheet.y_of(u32.wrap(group[k])) }
    (x_texts, y_texts) = (decimals(xs), decimals(ys))

    @bytes.grow_to(@size + group_size * line_room, 0)
    edit room = @bytes[@size..@size + group_size * line_room]
    var size = 0
    for k in 0..min(count - first, group_size) {
      edit line = room[size..size + line_room]
      line.store_le16(0, 0x2020)
      after_x = x_texts.put(k, ',', edit line, 2)
      after_y = y_texts.put(k, ',', edit line, after_x)
      rect = u32.wrap(group[k])
      if sheet.slot_of(rect) is some(slot) {
        left = Int(group[k] >> 32)
        extent = runs[runs.partition_point(run => run.x < left)].slots[slot]
        if extent.width == 0 { continue }
        texts = decimals([extent.width, extent.height])
        after_width = texts.put(0, 'x', edit line, after_y)
        size += texts.put(1, '\n', edit line, after_width)
      } else {
        ending = line_endings[sheet.size_code_of(rect)]
        line.store_le64(after_y, ending)
        size += after_y + Int(ending >> 61)
      }
    }

    @size += size
  }
}

// A counting sort. Each item is its run's x and one of its rectangles. Returns how many there are,
// and leaves room for a whole group after them.
inline fn sort_by_row(runs: [read Run], edit sorted: List<u64>) -> Size {
  var next = [0; 512], count = 0
  for run in runs {
    for rect in run.rects { next[sheet.y_of(rect)] += 1 }
  }

  for edit at in next { count += replace(edit at, count) }
  sorted.grow_to(count + group_size, 0)
  for run in runs {
    for rect in run.rects {
      edit at = next[sheet.y_of(rect)]
      sorted[at] = (u64(run.x) << 32) | rect
      at += 1
    }
  }

  count
}

// For each size code, text such as "12x3" and a line's end. The highest three bits are its length.
const line_endings: List<u64> = List.filled_by(8192, code => {
  text = "{code / 128 + 1}x{code % 64 + 1}\n"
  text.bytes.load_le64_padded() | (u64(text.size) << 61)
})

// The grid's numbers have up to 8 digits.
type DigitCount = u8 where 1 <= it <= 8

// The digits of several numbers, each with its first in the lowest byte, and how many each has.
data Decimals<n> { digits: [u64; n], sizes: [DigitCount; n] }

// Each step has its own loop, so that it fills a vector with as many numbers as it can.
inline fn decimals<n>(numbers: [u32; n]) -> Decimals<n> {
  var highs = [u16(0); n], lows = [u16(0); n], high_texts = [u32(0); n], low_texts = [u32(0); n]
  for k in 0..n { highs[k] = u16(numbers[k] / 10_000) }
  for k in 0..n { lows[k] = u16(numbers[k] % 10_000) }
  for k in 0..n { high_texts[k] = four_digits(highs[k]) }
  for k in 0..n { low_texts[k] = four_digits(lows[k]) }

  var texts = Decimals<n> { digits: [0; n], sizes: [1; n] }
  for k in 0..n { texts.sizes[k] = digit_count(highs[k], lows[k]) }
  for k in 0..n {
    texts.digits[k] = (u64(high_texts[k]) | (u64(low_texts[k]) << 32)) >> (64 - 8 * texts.sizes[k])
  }

  texts
}

inline fn digit_count(high: u16, low: u16) -> DigitCount {
  first = if high > 0 { high } else { low }
  u8(1 + 4 * u16(high > 0) + u16(first >= 10) + u16(first >= 100) + u16(first >= 1000))
}

inline fn four_digits(number: u16) -> u32 {
  (high, low) = (number / 100, number % 100)
  u32((high / 10) | ((high % 10) << 8)) | (u32((low / 10) | ((low % 10) << 8)) << 16) | 0x3030_3030
}

// Writes one of the numbers and a mark after it, and returns where they end.
inline fn Decimals.put<n>(self, k: Int, mark: u8, edit line: [u8], at: Int) -> Int {
  line.store_le64(at, @digits[k])
  end = at + @sizes[k]
  line[end] = mark
  end + 1
}
