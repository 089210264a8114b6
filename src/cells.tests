// A set of the cells 0 to 15, with a bit for each.
fn from_bits(bits: u16) -> Cells {
  var cells = Cells()
  for cell in 0..16 {
    if (bits >> cell) & 1 == 1 { cells.push(cell, cell + 1) }
  }

  cells
}

test "ranges that touch are joined" {
  expect from_bits(0b1101_1100).ranges == [Range { start: 2, end: 5 }, Range { start: 6, end: 8 }]
}

test "the count is the number of cells" (bits: u16) {
  expect from_bits(bits).count() == bits.count_ones()
}

test "every pair of small sets splits as their bits do" {
  for a in 0..128 {
    for b in 0..128 {
      (left, right) = (u16(a), u16(b))
      expect from_bits(left).split(from_bits(right))
        == (from_bits(left & right), from_bits(left & ~right))
    }
  }
}

test "the whole curve can be split" {
  var all = Cells()
  all.push(0, curve_length)
  (inside, outside) = all.split(from_bits(0b110))
  expect inside.count() == 2 and outside.count() == curve_length - 2
}

test "a set meets the ranges that it has a cell in" (bits: u16) {
  for end in 1..=16 {
    for start in 0..end {
      expect from_bits(bits).meets(start, end) == ((Int(bits) % (1 << end)) >> start != 0)
    }
  }
}

test "a set that's cut in two can be joined again" (bits: u16) {
  cells = from_bits(bits)
  for cut in 1..16 {
    var low = cells.within(0, cut)
    expect low == from_bits(bits % (u16(1) << cut))
    low.append(cells.within(cut, 16))
    expect low == cells
  }
}

test "a union has the cells of each set" (sets: List<u16>) {
  var all = u16(0)
  for bits in sets { all |= bits }
  expect union(sets.map(from_bits)) == from_bits(all)
}
