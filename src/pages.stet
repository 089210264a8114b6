// A table of records that are sorted by a key, and stored so that a lookup reads only a few of
// them.
//
//   record     a u32 key, a u64 size, and that many bytes
//   page       some records. Those that share a key are always on one page.
//   directory  for each page, the u32 key that it starts with, its u64 size and its CRC-32C
//
// Numbers are little-endian. The pages come one after another, and then the directory.
import crc
import ./patch { Damaged }

const page_size = 4096
const record_header_size = 12
const entry_size = 16

// Where a table is in its file. The checksum is the directory's, which has those of the pages.
pub data Table { offset: Size, directory_at: Size, page_count: Size, checksum: u32 }

pub fn Table.end(self) -> Int { @directory_at + @page_count * entry_size }

// Passes a table's bytes to `put`, for the file to have from `offset` on. There's a record for each
// item, and those have to be in the order of their keys.
pub fn write<T: Any, E>(
  items: [T],
  offset: Size,
  key_of: fn(T) -> u32,
  put_record: fn(T, edit List<u8>),
  put: fn([u8]) fails E,
) -> Table fails E {
  var page = List<u8>(), directory = List<u8>(), directory_at = offset
  for i, item in items {
    key = key_of(item)
    page.put_le32(key)
    page.put_le64(0)
    record_at = page.size
    put_record(item, edit page)
    page.store_le64(record_at - 8, u64(page.size - record_at))

    if i == items.size - 1 or (page.size >= page_size and key_of(items[i + 1]) != key) {
      directory.put_le32(page.load_le32(0))
      directory.put_le64(u64(page.size))
      directory.put_le32(crc.crc32c(0, page))
      put(page)
      directory_at += page.size
      page.clear()
    }
  }

  put(directory)
  Table {
    offset,
    directory_at,
    page_count: directory.size / entry_size,
    checksum: crc.crc32c(0, directory),
  }
}

// Calls `visit` on each record whose key is wanted, in order. `wants` says whether any key is, from
// its first argument up to but not including its second. `fetch` is given an offset in the file and
// a size, and returns those bytes.
pub fn Table.read<E>(
  self,
  wants: fn(Int, Int) -> Bool,
  fetch: fn(Int, Int) -> List<u8> fails E,
  visit: fn([u8]) fails E | Damaged,
) fails E | Damaged {
  directory = fetch(@directory_at, @page_count * entry_size)
  if crc.crc32c(0, directory) != @checksum { fail Damaged {} }

  var page_at: Int = @offset
  for at in 0..directory.size by entry_size {
    first_key = Int(directory.load_le32(at))
    end_key = if directory.le32(at + entry_size) is some(next) { Int(next) } else { 1 << 32 }
    size = Size.of(directory.load_le64(at + 4)) else fail Damaged {}
    if first_key >= end_key or size > @directory_at - page_at { fail Damaged {} }
    if wants(first_key, end_key) {
      page = fetch(page_at, size)
      if crc.crc32c(0, page) != directory.load_le32(at + 12) { fail Damaged {} }

      var rest = page[..]
      while not rest.is_empty() {
        record = first_record(rest) else fail Damaged {}
        key = Int(rest.load_le32(0))
        if wants(key, key + 1) { visit(record) }
        rest = rest[record_header_size + record.size..]
      }
    }

    page_at += size
  }
}

fn first_record(page: [u8]) -> [u8]? {
  size = try Size.of(try page.le64(4))
  page.slice(record_header_size, record_header_size + size)
}
