// The clearview command: its arguments, its files and its messages.
import cli
import io
import system
import time { Date }
import ./catalog { Name }
import ./cells { Cells }
import ./curve
import ./grid { Rect }
import ./index
import ./mosaic { Period }
import ./pbm { Mask }
import ./report
import ./trace
import ./view

// Indexes the cloud-free ground in satellite scenes, and finds the newest clear view of an area.
type Command =
  | add(index: cli.File, scenes: SceneFiles)  // add scenes, creating the index if there's none
  | list(index: cli.File)                     // list the scenes in the order that they were added
  | find(index: cli.File, Find)               // print the newest clear view of an area

data Find {
  rects: List<Rect>,     // a rectangle of the area, whose top left cell is X,Y
  mask: List<cli.File>,  // a PBM picture of some of the area, for any other shape
  from: Date?,           // use no scene from before this day
  to: Date?,             // use no scene from after this day
  show: Show = :parts,   // each scene's rectangles, or just how many cells it supplies
}
  where not (from is some(first) and to is some(last) and first > last), "--from is after --to",
    not rects.is_empty() or not mask.is_empty(), "give a rectangle or a --mask"

type Show = parts | totals
type SceneFiles = List<cli.File> where it.size > 0

Command is cli.Cli

Find is cli.Cli {
  rects as "X,Y,WxH",
  mask as "--mask FILE",
  from as "--from DATE",
  to as "--to DATE",
  show as "--show"
}

// A file that isn't a usable scene or mask.
data BadFile { file: Text, reason: Text }

fn read_mask(file: cli.File) -> Mask {
  contents = io.read(file.path())
  pbm.decode(contents) catch problem { fail BadFile { file: "{file}", reason: problem.message } }
}

// A scene is named after its file, less the folder and ".pbm".
fn scene_name(file: cli.File) -> Name {
  path = "{file}"
  (whole, last_part) = path.cut_last('/')
  name = (last_part else whole).trim_suffix(".pbm")
  Name.of(name) else fail BadFile { file: path, reason: "its name is blank or can't be printed" }
}

fn add_scenes(folder: Path, files: [cli.File]) {
  var batch = index.begin(folder), added = 0
  for file in files {
    mask = read_mask(file)
    date = mask.date else fail BadFile { file: "{file}", reason: pbm.Problem.bad_date.message }
    if batch.add(scene_name(file), date, mask) { added += 1 }
  }

  batch.commit()
  known = if added < files.size { ", and already had {files.size - added}" } else { "" }
  Console.print("added {added.with_noun("scene", "scenes")}{known}")
}

fn list_scenes(folder: Path) {
  for scene in index.read_catalog(folder).scenes {
    size = scene.patches.sum(stored => Int(stored.patch.size))
    Console.print(
      "{scene.date} {scene.name}: {scene.bounds}, {scene.clear_count} clear, {size} bytes"
    )
  }
}

// The rectangles and masks may overlap, and their shared cells count once.
fn read_area(options: Find) -> Cells {
  var pieces = options.rects.map(curve.cells_of)
  for file in options.mask {
    pieces.push(trace.cells_in(read_mask(file), curve.whole_grid))
  }

  cells.union(pieces)
}

fn find_view(folder: Path, options: Find) {
  found = view.find(folder, read_area(options), Period { from: options.from, to: options.to })
  io.with_stdout(print => match options.show {
    :parts => report.parts(found, print)
    :totals => report.totals(found, print)
  })
}

fn run(command: Command) {
  match command {
    :add(folder, files) => add_scenes(folder.path(), files)
    :list(folder) => list_scenes(folder.path())
    :find(folder, options) => find_view(folder.path(), options)
  }
}

fn describe(problem: index.Problem) -> Text {
  match problem {
    :no_index => "that folder has no index; `add` creates one"
    :damaged => "the index is damaged; add its scenes to a new one"
    :name_taken(name) => "the index has a different scene named {name}"
  }
}

fn main() -> u8 {
  command = cli.read<Command>("clearview") catch e { return cli.report(e) }
  run(command) catch e {
    message = match e {
      BadFile(bad) => "{bad.file}: {bad.reason}"
      index.Problem(problem) => describe(problem)
      io.Error(failure) => failure.unquoted()
    }

    return io.report(1, "clearview: {system.unquoted_line(message)}")
  }

  0
}
