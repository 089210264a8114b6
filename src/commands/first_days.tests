// Fields that have a first day, in cases that were worked by hand.
import server/scenarios { write_file }
import ./archives { farm, marsh, with_index }
import ./machine { expect_failure, printed }

const west_field = "West: POLYGON ((0 0, 3 0, 3 2, 0 2, 0 0))"
const middle_field = "Middle: POLYGON ((3 0, 6 0, 6 2, 3 2, 3 0))"
const east_field = "East: MULTIPOLYGON (((6 0, 9 0, 9 2, 6 2, 6 0)))"

// The index has the farm's scenes, and the file of fields is farm.txt.
fn with_sown_farm(file: Str, steps: fn()) {
  with_index(farm, () => {
    write_file("farm.txt", file)
    steps()
  })
}

test "a field uses scenes from its first day on" with scenarios {
  file = "{west_field} FROM 2026-06-03\n{middle_field}\n"
  with_sown_farm(file, () => {
    expect printed("find ix --fields farm.txt --show totals") == """
      field West: 6 cells
      2026-06-05 farm5: 2 cells
      2026-06-03 farm3: 2 cells
      missing: 2 cells

      field Middle: 6 cells
      2026-06-05 farm5: 1 cell
      2026-06-03 farm3: 3 cells
      2026-06-01 farm1: 2 cells
      missing: 0 cells

      all fields: 12 cells
      2026-06-05 farm5: 3 cells
      2026-06-03 farm3: 5 cells
      2026-06-01 farm1: 2 cells
      missing: 2 cells

      """
  })
}

test "a scene that's too old for every field isn't in the totals" with scenarios {
  file = "{west_field} FROM 2026-06-04\n{east_field}from  2026-06-02 \r\n"
  with_sown_farm(file, () => {
    expect printed("find ix --fields farm.txt --show map") == """
      field West: 6 cells
      A..
      A..

      A 2026-06-05 farm5: 2 cells
      . missing: 4 cells

      field East: 6 cells
      BBB
      AA.

      A 2026-06-05 farm5: 2 cells
      B 2026-06-03 farm3: 3 cells
      . missing: 1 cell

      all fields: 12 cells
      2026-06-05 farm5: 4 cells
      2026-06-03 farm3: 3 cells
      missing: 5 cells

      """
  })
}

test "the later of --from and a field's first day applies" with scenarios {
  file = "{west_field} From 2026-05-01\n{middle_field} FROM 2026-06-05\n{east_field}\n"
  with_sown_farm(file, () => {
    expect printed("find ix --fields farm.txt --from 2026-06-02 --show totals") == """
      field West: 6 cells
      2026-06-05 farm5: 2 cells
      2026-06-03 farm3: 2 cells
      missing: 2 cells

      field Middle: 6 cells
      2026-06-05 farm5: 1 cell
      missing: 5 cells

      field East: 6 cells
      2026-06-05 farm5: 2 cells
      2026-06-03 farm3: 3 cells
      missing: 1 cell

      all fields: 18 cells
      2026-06-05 farm5: 5 cells
      2026-06-03 farm3: 5 cells
      missing: 8 cells

      """
  })
}

test "a field whose first day is after --to is all missing" with scenarios {
  file = "{west_field} FROM 2026-06-05\n{middle_field} FROM 2026-06-02\n"
  with_sown_farm(file, () => {
    expect printed("find ix --fields farm.txt --to 2026-06-04") == """
      field West: 6 cells
      missing: 6 cells
        0,0,3x2

      field Middle: 6 cells
      2026-06-03 farm3: 4 cells
        3,0,2x2
      missing: 2 cells
        5,0,1x2

      all fields: 12 cells
      2026-06-03 farm3: 4 cells
      missing: 8 cells

      """
  })
}

test "a date in a name isn't a first day, and a field with no cell may have one" with scenarios {
  file = """
    Let FROM 2026-06-05: POLYGON ((0 0, 3 0, 3 2, 0 2, 0 0))
    Speck: POLYGON ((4 0, 4.2 0, 4.2 0.2, 4 0)) FROM 2026-06-05
    """
  with_sown_farm(file, () => {
    expect printed("find ix --fields farm.txt --show totals") == """
      field Let FROM 2026-06-05: 6 cells
      2026-06-05 farm5: 2 cells
      2026-06-03 farm3: 2 cells
      2026-06-01 farm1: 2 cells
      missing: 0 cells

      field Speck: 0 cells

      all fields: 6 cells
      2026-06-05 farm5: 2 cells
      2026-06-03 farm3: 2 cells
      2026-06-01 farm1: 2 cells
      missing: 0 cells

      """
  })
}

test "a shared cell is missing from the totals only if it's missing in all of its fields"
    with scenarios {
  (early, late) =
    ("{west_field} FROM 2026-06-03", "Strip: POLYGON ((0 0, 6 0, 6 1, 0 1, 0 0)) FROM 2026-06-04")
  with_sown_farm(each("{early}\n{late}", "{late}\n{early}"), () => {
    expect printed("find ix --fields farm.txt --show totals").split_text("\n\n").list().sorted()
      == [
        "all fields: 9 cells\n2026-06-05 farm5: 3 cells\n2026-06-03 farm3: 2 cells\nmissing: 4 cells\n",
        "field Strip: 6 cells\n2026-06-05 farm5: 2 cells\nmissing: 4 cells",
        "field West: 6 cells\n2026-06-05 farm5: 2 cells\n2026-06-03 farm3: 2 cells\nmissing: 2 cells",
      ]
  })
}

test "a field doesn't get an older scene from one that overlaps it" with scenarios {
  file = """
    Grass: POLYGON ((0 0, 4 0, 4 1, 0 1, 0 0))
    Sown: POLYGON ((2 0, 4 0, 4 2, 2 2, 2 0)) FROM 2026-06-02
    """
  with_index(marsh, () => {
    write_file("shared.txt", file)
    expect printed("find ix --fields shared.txt --show totals") == """
      field Grass: 4 cells
      2026-06-03 marsh3a: 2 cells
      2026-06-03 marsh3z: 1 cell
      2026-06-01 marsh1: 1 cell
      missing: 0 cells

      field Sown: 4 cells
      2026-06-03 marsh3a: 1 cell
      missing: 3 cells

      all fields: 6 cells
      2026-06-03 marsh3a: 2 cells
      2026-06-03 marsh3z: 1 cell
      2026-06-01 marsh1: 1 cell
      missing: 2 cells

      """
  })
}

test "a first day has to be a real date, and end its line" with scenarios {
  (file, line) = each(
    ("{west_field} FROM 2024-02-29\n\n{middle_field} FROM 2026-02-29\n", 3),
    ("{west_field} FROM 2026-06-01\n{middle_field} FROM 2026-06-01 TO 2026-06-04\n", 2),
  )
  reason = "FROM is followed by a space and a real date such as 2026-06-03, and no more"
  with_sown_farm(file, () => {
    expect_failure("find ix --fields farm.txt", "farm.txt: line {line}: {reason}")
  })
}
