# Notes

## Rules that must always hold
A field is an area too, so the first three hold for each field's view.

1. Each cell of my area comes from the newest scene in my date range that saw it clearly. A field's
   range starts at the later of `--from` and its own first day.
2. The supplied and the missing cells add up to exactly the area that I asked for, and no cell is
   given twice.
3. A scene that contributes nothing is never listed. `all fields` lists just the scenes that some
   field's view does.
4. The index gives back just the cells that a scene's mask called clear. If my request meets damage,
   even in one field of many, I get an error and no view at all.
5. A scene that was added stays readable through every catalog that names it, whatever later adds
   do, in that folder or in a hard-linked copy.
6. An add that fails or is killed adds all of its scenes or none.
7. A scene is added under just its file's name, or not at all.
8. Fields that divide a piece of land along shared edges have each of its cells exactly once between
   them.
9. A report on fields comes from one state of the index, even during an add.
10. Every field that I give is in the report, or I get an error and no report.
11. A map has a mark wherever my area has a cell, and nowhere else.

## Other rules
- A folder with scenes.ranges and no scenes.catalog is damaged, and is left alone.
- A scene only counts as the same one again if its name, date, place and cells are all the same.
- An add that's refused leaves scenes.ranges no longer than it was.
- If scenes.ranges ends in bytes that an add's catalog doesn't name, the add writes from the next
  multiple of 4,096 bytes, since a failing disk may have spoiled the block that they end in.
- Adds to folders that share scenes.ranges take turns.
- A command keeps to the index that it opened. If that's moved away or replaced during an add, the
  scenes go to the old one. INDEX may be a symbolic link, but the two files in it may not.
- The bytes that `list` shows are those of a scene's ranges. The index also holds the scenes'
  descriptions, and keeps the old copies when it merges shelves of them.
- Once an add has made a shelf, a build from before there were shelves calls the index damaged.
- A scene's name has to be UTF-8, and can't be blank or hold control characters. A scene that an
  earlier build stored under an escaped name keeps it.
- A scene with no clear cell is kept and shown by `list`, but no view lists it.
- Where an area's rectangles and masks overlap, each cell counts once.
- A view lists scenes newest first, and always ends with `missing`, even if that's 0 cells. A
  scene's rectangles go from north to south. Cells that form one rectangle print as one, but other
  shapes aren't always cut into the fewest.
- Where a map's marks each cover several cells, a scene with a small part may not show, though the
  key's counts are exact. Scenes after the 62nd share the mark `+`.
- `generate` names its files `satSEED-NNN.pbm`, and replaces any that have those names.
- A field's view is just what `find` prints for the smallest mask of its cells. A field with no cell
  has no view, but the totals for all fields end with `missing` even if none has a cell.
- A file of fields is UTF-8, and may start with a byte-order mark. A tab isn't a space there, though
  a line of only white space is blank. `5.` is a number, and `.5` isn't.
- A line with more after its boundary gets that message even if its name also can't be printed, as
  when two lines are joined by a lone carriage return.
- Fields' names are compared byte for byte. As in a scene's, line separators and marks that change
  the direction of text count as control characters.
- If `--from`, `--to` or `--show` is given twice, the last counts.
