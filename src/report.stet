// Writes a view out for the customer.
import ./view { View }

fn count_line(title: Str, count: Int) -> Text {
  "{title}: {count} {if count == 1 { "cell" } else { "cells" }}\n"
}

pub fn totals<E>(found: View, print: fn([u8]) fails E) {
  for supply in found.supplies {
    print(count_line("{supply.date} {supply.name}", supply.cells.count()))
  }

  print(count_line("missing", found.missing.count()))
}
