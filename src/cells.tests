import ./plain { from_bits }

test "ranges that touch are joined" {
  expect from_bits(0b1101_1100).ranges == [Range { start: 2, end: 5 }, Range { start: 6, end: 8 }]
}

test "a set meets the ranges that it has a cell in" (bits: u16) {
  for end in 1..=16 {
    for start in 0..end {
      expect from_bits(bits).meets(start, end) == ((Int(bits) % (1 << end)) >> start != 0)
    }
  }
}
