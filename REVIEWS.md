# Reviews

## 2027-01-07, at ce24b2c
One small bug, and seven gaps for the owner to decide. I found no cell given to the wrong scene, no
lost scene and no panic.

### What I tried
- About 53,000 requests on 10,600 random archives, against my own cell-by-cell model: rectangles,
  masks, fields with holes, centres on edges, first days, tied dates and repeated scenes, as parts,
  totals and maps, at the grid's corners and where tiles meet. There was no difference.
- Odd dates, names and PBM headers, pipes, `find` piped into itself, links, and one index inside
  another.
- 1,500 indexes that were changed or cut short. Each gave the right answer, or an error and no view.
- 300 killed adds, 50 adds at once, a limit on file size, few file descriptors and a slow reader.
  Each add was all or nothing.
- 20,000 scenes, 3,650 on one spot, 200,000 fields, 10,000 crossing roads, 50,000 rectangles, and
  scenes and fields as wide as the grid. The slowest request was the README's zigzag, at 12 seconds.

### Bugs
1. **A scene whose file's name has a control character is stored under another name.**
   - Input: a good scene in a file named `n`, a newline, `l.pbm`, and then `add index $'n\nl.pbm'`.
   - Right answer: exit 1, with "its name is blank or can't be printed", as for a tab. NOTES.md says
     that a scene's name is its file's, and can't hold control characters.
   - What it did: printed "added 1 scene", and exited with 0. `list` and `find` call the scene
     `n\x0al`, which isn't its file's name, and it can't be removed. Another scene, in a file that's
     really named `n\x0al.pbm`, is then refused because its name is taken. A carriage return, ESC,
     DEL, U+2028, U+200E and U+202E get in the same way.

### For the owner to decide
Each of these follows a rule that's written down, but could hurt a user. None gives a warning.

1. **Two fields on one line lose the first.** `cat` makes such a line from a file with no last
   newline:

       West: POLYGON ((0 0, 2 0, 2 1, 0 1, 0 0))East: POLYGON ((2 0, 4 0, 4 1, 2 1, 2 0))

   A name is all that's before the last colon, so that's one field, named `West: POLYGON (…)East`.
   The exit code is 0, and `all fields` has 2 cells and not 4. Should the line be refused?
2. **Rounding a corner can leave cells in no field.** These divide 27 cells, as nearly as three
   decimals can, but get 12, 0 and 12:

       South: POLYGON ((0 0, 9 3, 0 3, 0 0))
       N1: POLYGON ((0 0, 1 0, 1 0.333, 0 0))
       N2: POLYGON ((1 0, 9 0, 9 3, 1 0.333, 1 0))

   The corner at `1 0.333` isn't exactly on South's edge. With it at `2 0.667`, they have all 27.
3. **The totals can have nothing missing while a field has no view at all.** With one scene, of
   2026-06-01, that covers this ground, New has all 4 cells missing, and `all fields` ends with
   `missing: 0 cells`. Someone who orders imagery by the totals would order none.

       Old: POLYGON ((0 0, 4 0, 4 1, 0 1, 0 0))
       New: POLYGON ((0 0, 4 0, 4 1, 0 1, 0 0)) FROM 2026-06-02

4. **`--fields a --fields b` leaves out all of a,** though masks that are given that way add up.
5. **A mistyped date is for good.** A scene dated 2062-06-01 for 2026-06-01 is chosen over every
   later one, and the corrected file is refused, since its name is taken. Only `--to` or a new index
   gets round it.
6. **No command checks a whole index or backup.** With one byte of a scene's ranges changed, `list`
   and an `add` of a new scene exit with 0. It shows only when a `find` needs that part, or that
   scene is added again, and by then the good backup may be gone.
7. **A thin field's map can be blank.** With `--show map`, this draws no mark for any of its 2,000
   cells, though the key is right: `Road: POLYGON ((0 0, 1000 1000, 1002 1000, 2 0, 0 0))`.
