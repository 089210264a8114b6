// Records of many sizes, several to a key.
const samples: List<(u32, List<u8>)> =
  List.filled_by(300, i => (u32(i / 7 * 3 + 1), List.filled(i % 150, u8.wrap(i))))

fn encode_records(records: [(u32, List<u8>)]) -> (Table, List<u8>) {
  var file = List<u8>()
  table = write(
    records,
    5,
    record => record.0,
    (record, edit page) => page.extend(record.1),
    bytes => file.extend(bytes),
  )
  (table, file)
}

// Returns the records whose keys are in a range, and how many bytes were read.
fn look_up(table: Table, bytes: [u8], start: Int, end: Int) -> (List<List<u8>>, Int) {
  var found = List<List<u8>>(), fetched = 0
  table.read(
    (from, to) => from < end and start < to,
    (at, size) => {
      fetched += size
      copy bytes[at - 5..at - 5 + size]
    },
    record => found.push(copy record),
  )

  (found, fetched)
}

test "any table reads back whole" (records: List<(u32, List<u8>)>) {
  sorted = records.sorted_by(record => record.0)
  (table, bytes) = encode_records(sorted)
  expect table.end() == 5 + bytes.size
  expect look_up(table, bytes, 0, 1 << 32).0 == sorted.map(record => record.1)
}

test "a lookup finds every record with its key, and reads one page" {
  (table, bytes) = encode_records(samples)
  expect table.page_count > 4
  for key in 0..135 {
    (found, fetched) = look_up(table, bytes, key, key + 1)
    expect found == samples.filter(record => record.0 == key).map(record => record.1)
    expect fetched < 2 * page_size
  }
}

test "a flipped bit in a page or the directory is noticed" {
  (table, bytes) = encode_records(samples[..90])
  for at in 0..bytes.size {
    var damaged = copy bytes
    damaged[at] ^= u8(1) << (at % 8)
    expect look_up(table, damaged, 0, 1 << 32) fails Damaged {}
  }
}
