const sample = Mask {
  bounds: Rect { x: 100, y: 200, width: 9, height: 2 },
  date: Date.of(2026, 6, 1),
  rows: [0b0010_0000, 0b1000_0000, 0b0110_0000, 0],
}

test "a plain picture, with other comments and any line ends" {
  file = "P1\r\n# from the lab\r\n#origin:100,200\n9 # date: 2026-06-01\n2\n0 0 1 000001\n011000000"
  expect decode(file) == sample
}

test "a binary picture whose first byte looks like a blank" {
  file = concat(["P4\n# origin: 100,200\n# date: 2026-06-01\n9 2\n", sample.rows])
  expect decode(file) == sample
  expect encode(sample) == file
}

test "a header that's cut short is never taken for a whole one" {
  header = "P4\n# origin: 100,200\n19 12# date: 2026-06-01\n"
  expect decode_header(header).size == header.size
  for size in 0..header.size {
    expect (decode_header(header[..size]) catch _ { none }) is none
  }
}

test "the date may be left out" { expect decode("P1 #origin: 0,0\n1 1#end\n1").date is none }

test "each kind of bad picture is refused" {
  (file, problem) = each(
    ("", Problem.not_pbm),
    ("P2 #origin: 0,0\n1 1 1", Problem.not_pbm),
    ("P1 #origin: 0,0\n1", Problem.bad_size),
    ("P1 #origin: 0,0\n1 1x1", Problem.bad_size),
    ("P1 #origin: 0,0\n1 99999999999999999999 1", Problem.bad_size),
    ("P1 1 1 1", Problem.bad_origin),
    ("P1 #origin: -1,0\n1 1 1", Problem.bad_origin),
    ("P1 #origin: 0,0\n#origin: 1,1\n1 1 1", Problem.bad_origin),
    ("P1 #origin: 0,0\n#date: 2026-02-30\n1 1 1", Problem.bad_date),
    ("P1 #origin: 0,0\n#date: 2026-02-01\n#date: 2026-02-02\n1 1 1", Problem.bad_date),
    ("P1 #origin: 0,0\n0 1 ", Problem.off_grid),
    ("P1 #origin: 16777215,0\n2 1 11", Problem.off_grid),
    ("P1 #origin: 0,0\n2 1 1   ", Problem.bad_cells),
    ("P1 #origin: 0,0\n2 1 111", Problem.bad_cells),
    ("P1 #origin: 0,0\n2 1 12", Problem.bad_cells),
    ("P1 #origin: 0,0\n16777216 16777216 1", Problem.bad_cells),
    ("P4 #origin: 0,0\n9 1 a", Problem.bad_cells),
    ("P4 #origin: 0,0\n8 1 ab", Problem.bad_cells),
  )

  var found: Problem? = none
  _ = decode(file) catch e { found = e }
  expect found == problem
}
