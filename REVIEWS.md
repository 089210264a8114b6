# Reviews

## 2027-01-08, at fc74ca9
One bug, which is of speed, and four more gaps for the owner to decide. I looked where the review
below didn't, and found no cell given to the wrong scene and no panic. The code is the same as then,
so that review's bug and gaps still stand.

### What I tried
- Many fields and a long archive together, with and without ground that's never clear.
- Earlier builds: 30 indexes from before there were shelves were read, shelved and added to, and
  files with no dates were compared with the build from before first days. 990 requests all agreed.
- A 5 GB scene and mask, a 2 GB plain one, a checkerboard, ranges past 4 GiB, a shelf of only cloudy
  scenes, 3,000 adds of one scene each, and a single core.
- A staircase with a million corners, a field with 250,000 holes, one with 250,000 polygons, and
  10,000 fields on top of each other.
- 400 rectangles that were asked for in pieces, each of which printed as one. The order of
  rectangles, and maps with over 62 scenes.
- Paths with `..`, links and bytes that aren't UTF-8, names in other scripts, other ways to write
  options, a full or closed output, and a `find` and an `add` while another add is stalled.

### Bugs
1. **Many fields on ground that's never clear take over a minute in a long archive.** Such ground is
   ordinary: it may be water that's masked out, or inside a scene's rectangle but outside its swath.
   - Input: 3,650 daily scenes from 2017-01-01, each 2048x2048 at 0,0, with just the western 512
     columns clear. The fields are squares side by side from 0,0, as in
     `f1: POLYGON ((6 0, 12 0, 12 6, 6 6, 6 0))`. Run `find index --fields FILE --show totals`.
   - Right answer: the same report, in seconds. The ticket says that 10,000 fields with 200
     different days "should still take a few seconds at most". The first file's ground takes 0.01 s
     as one rectangle, `0,0,2000x2000`.
   - What it did, on four cores, all of them busy:

     | Fields | Time |
     |-|-|
     | 100 by 100 of 20x20 cells, with 200 first days from 2017-03-01 | 8 to 9 s |
     | The same, with no dates | 9 s |
     | 316 by 316 of 6x6 cells, with no dates | 78 to 80 s |

   - It happens under clouds too. Over 3,650 scenes from `generate`, 10,000 fields took 0.9 s. With
     4 cells in every 1,024 never clear, they took 11 s. With three quarters of the ground never
     clear, 100,000 fields took 130 s, where they had taken 9 s.

### For the owner to decide
None of these gives a warning when it happens.

1. **Rebuilding an index can change its views.** README.md and the message for damage both say to
   add the scenes to a new index, but ties go by the order of adding. With two scenes of one date
   over the same ground, `add old b.pbm` and then `add old a.pbm` gives the cells to a, and
   `add new *.pbm` gives them to b. If `list` fails on the damaged index, nothing shows that order.
2. **A note after a boundary can replace the boundary and its first day.** This is gap 1 below in
   another form. The ticket says that anything else after a boundary is a bad line, but this is read
   as a field with a long name and no date. It got 4 cells from a scene of 2026-06-01:

       A: POLYGON ((0 0, 2 0, 2 1, 0 1, 0 0)) FROM 2026-06-02 # was: POLYGON ((0 0, 4 0, 4 1, 0 1, 0 0))

   A line that's commented out, as in `# Old: POLYGON (…)`, is also a field, and is in the totals.
3. **A boundary that can't be what was meant is accepted.** A hole that sticks out of its field adds
   the ground outside, so this has cell 3,0:

       A: POLYGON ((0 0, 3 0, 3 1, 0 1, 0 0), (1 0, 4 0, 4 1, 1 1, 1 0))

   A ring that's given twice, or a small field in degrees, as in `5.12 52.09`, gives 0 cells, exit 0
   and `missing: 0 cells`.
4. **Two limits that README.md names for backups are real.** With an older scenes.catalog put back,
   `find` gave an older scene as the newest. And an `add` to a hard-linked backup by the build at
   620827c exited with 0, and destroyed the live index's later scene. `list` still showed that
   scene, but `find` and adding it again both said that the index is damaged. Should earlier builds
   be made to refuse today's indexes?

## 2027-01-07, at ce24b2c
One small bug, and seven gaps for the owner to decide. I found no cell given to the wrong scene, no
lost scene and no panic.

### What I tried
- About 53,000 requests on 10,600 random archives, against my own cell-by-cell model: rectangles,
  masks, fields with holes, centres on edges, first days, tied dates and repeated scenes, as parts,
  totals and maps, at the grid's corners and where tiles meet. There was no difference.
- Odd dates, names and PBM headers, pipes, `find` piped into itself, links, and one index inside
  another.
- 1,500 indexes that were changed or cut short. Each gave the right answer, or an error and no view.
- 300 killed adds, 50 adds at once, a limit on file size, few file descriptors and a slow reader.
  Each add was all or nothing.
- 20,000 scenes, 3,650 on one spot, 200,000 fields, 10,000 crossing roads, 50,000 rectangles, and
  scenes and fields as wide as the grid. The slowest request was the README's zigzag, at 12 seconds.

### Bugs
1. **A scene whose file's name has a control character is stored under another name.**
   - Input: a good scene in a file named `n`, a newline, `l.pbm`, and then `add index $'n\nl.pbm'`.
   - Right answer: exit 1, with "its name is blank or can't be printed", as for a tab. NOTES.md says
     that a scene's name is its file's, and can't hold control characters.
   - What it did: printed "added 1 scene", and exited with 0. `list` and `find` call the scene
     `n\x0al`, which isn't its file's name, and it can't be removed. Another scene, in a file that's
     really named `n\x0al.pbm`, is then refused because its name is taken. A carriage return, ESC,
     DEL, U+2028, U+200E and U+202E get in the same way.

### For the owner to decide
Each of these follows a rule that's written down, but could hurt a user. None gives a warning.

1. **Two fields on one line lose the first.** `cat` makes such a line from a file with no last
   newline:

       West: POLYGON ((0 0, 2 0, 2 1, 0 1, 0 0))East: POLYGON ((2 0, 4 0, 4 1, 2 1, 2 0))

   A name is all that's before the last colon, so that's one field, named `West: POLYGON (…)East`.
   The exit code is 0, and `all fields` has 2 cells and not 4. Should the line be refused?
2. **Rounding a corner can leave cells in no field.** These divide 27 cells, as nearly as three
   decimals can, but get 12, 0 and 12:

       South: POLYGON ((0 0, 9 3, 0 3, 0 0))
       N1: POLYGON ((0 0, 1 0, 1 0.333, 0 0))
       N2: POLYGON ((1 0, 9 0, 9 3, 1 0.333, 1 0))

   The corner at `1 0.333` isn't exactly on South's edge. With it at `2 0.667`, they have all 27.
3. **The totals can have nothing missing while a field has no view at all.** With one scene, of
   2026-06-01, that covers this ground, New has all 4 cells missing, and `all fields` ends with
   `missing: 0 cells`. Someone who orders imagery by the totals would order none.

       Old: POLYGON ((0 0, 4 0, 4 1, 0 1, 0 0))
       New: POLYGON ((0 0, 4 0, 4 1, 0 1, 0 0)) FROM 2026-06-02

4. **`--fields a --fields b` leaves out all of a,** though masks that are given that way add up.
5. **A mistyped date is for good.** A scene dated 2062-06-01 for 2026-06-01 is chosen over every
   later one, and the corrected file is refused, since its name is taken. Only `--to` or a new index
   gets round it.
6. **No command checks a whole index or backup.** With one byte of a scene's ranges changed, `list`
   and an `add` of a new scene exit with 0. It shows only when a `find` needs that part, or that
   scene is added again, and by then the good backup may be gone.
7. **A thin field's map can be blank.** With `--show map`, this draws no mark for any of its 2,000
   cells, though the key is right: `Road: POLYGON ((0 0, 1000 1000, 1002 1000, 2 0, 0 0))`.
