// The clearview command: its arguments, its files and its messages.
import cli
import cores
import io
import random
import system
import time { Date }
import ./area { Parcel }
import ./catalog { Name }
import ./fields { Field }
import ./finding { Show }
import ./grid { Length, Rect }
import ./index
import ./intake { Picture }
import ./mosaic { Period }
import ./pbm { Mask }
import ./weather

// Only a batch changes an index, and `generate` writes its scenes.
claim never uses files except [files.read, index.add_batch, index.Batch.add, generate_scenes]

// Indexes the cloud-free ground in satellite scenes, and finds the newest clear view of an area.
type Command =
  | generate(folder: cli.File, Generate)      // make up cloudy scenes, one a day
  | add(index: cli.File, scenes: SceneFiles)  // add scenes, creating the index if there's none
  | list(index: cli.File)                     // list the scenes in the order that they were added
  | find(index: cli.File, Find)               // print the newest clear view of an area

data Generate {
  area: Rect,           // the ground that the scenes are scattered over
  from: Date,           // the first scene's date
  count: Count = 10,    // how many scenes to make
  size: Length = 1024,  // each scene's width and height in cells
  seed: Size = 1,       // the same seed gives the same scenes
} where from.plus_days(count - 1) is not none, "the last date would be after the year 9999"

data Find {
  rects: List<Rect>,       // a rectangle of the area, whose top left cell is X,Y
  mask: List<cli.File>,    // a PBM picture of some of the area, for any other shape
  fields: List<cli.File>,  // named boundaries, in place of those, for a view of each
  from: Date?,             // use no scene from before this day
  to: Date?,               // use no scene from after this day
  show: Show = :parts,     // each scene's rectangles, just their totals, or a picture
}
  where not (from is some(first) and to is some(last) and first > last), "--from is after --to",
    not fields.is_empty() or not rects.is_empty() or not mask.is_empty(),
    "give a rectangle, a --mask or --fields",
    fields.is_empty() or (rects.is_empty() and mask.is_empty()),
    "--fields can't go with a rectangle or a --mask"

type Count = Int where it >= 1
type SceneFiles = List<cli.File> where it.size > 0

Command is cli.Cli

Generate is cli.Cli { area as "X,Y,WxH", from as "--from DATE" }

Find is cli.Cli {
  rects as "X,Y,WxH",
  mask as "--mask FILE",
  fields as "--fields FILE",
  from as "--from DATE",
  to as "--to DATE",
  show as "--show"
}

// A file that isn't a usable scene, mask or list of fields.
data BadFile { file: Text, reason: Text }

fn bad_picture(file: cli.File, problem: pbm.Problem) -> BadFile {
  BadFile { file: "{file}", reason: problem.message }
}

fn read_mask(file: cli.File) -> Mask {
  contents = io.read(file.path())
  pbm.decode(contents) catch problem { fail bad_picture(file, problem) }
}

fn read_fields(files: [cli.File]) -> List<Field> {
  var found = List<Field>(), names = Set<Text>()
  for file in files {
    contents = io.read(file.path())
    more = fields.parse(contents, edit names) catch problem {
      fail BadFile { file: "{file}", reason: problem.message() }
    }

    found.append(more)
  }

  found
}

// A scene is named after its file, less the folder and ".pbm". That has to come from the path's own
// text, since "{file}" escapes what can't be printed.
fn scene_name(file: cli.File) -> Name {
  (whole, last_part) = file.text().cut_last('/')
  name = (last_part else whole).trim_suffix(".pbm")
  Name.of(name)
    else fail BadFile { file: "{file}", reason: "its name is blank or can't be printed" }
}

fn generate_scenes(folder: Path, options: Generate) {
  io.make_folders(folder)
  var rng = random.new(options.seed)
  for day in 0..options.count {
    date = options.from.plus_days(day) else panic("the command line's last date was checked")
    mask = weather.scene(options.area, options.size, date, edit rng)
    io.save(
      "{folder}/sat{options.seed}-{(day + 1).zero_pad(3)}.pbm",
      pbm.encode(mask),
      durable: false,
    )
  }

  Console.print("generated {options.count.with_noun("scene", "scenes")}")
}

// A scene that has been read, and is waiting to be added.
data Arrival { name: Name, date: Date, picture: Picture }

fn read_scene(file: cli.File) -> Arrival {
  picture = intake.read(file.path()) catch pbm.Problem(problem) { fail bad_picture(file, problem) }
  date = picture.date else fail bad_picture(file, :bad_date)
  Arrival { name: scene_name(file), date, picture }
}

data Adding { batch: index.Batch, added: Size = 0 }

fn Adding.add(edit self, ranges: index.Ranges, scene: Arrival) {
  if @batch.add(ranges, scene.name, scene.date, scene.picture.bounds, scene.picture.tiles) {
    @added += 1
  }
}

// With fewer files than this, the cores do better to share each one's bands.
const many_files = 8

fn read_into(take batch: index.Batch, ranges: index.Ranges, files: [cli.File]) -> Adding {
  var adding = Adding { batch }
  if files.size >= many_files {
    return cores.fold(
      files,
      :in_order,
      adding,
      read_scene,
      (edit sum, take scene) => sum.add(ranges, scene),
    )
  }

  for file in files { adding.add(ranges, read_scene(file)) }
  adding
}

fn add_scenes(folder: Path, files: [cli.File]) {
  var added = 0
  index.add_batch(folder, (take batch, ranges) => {
    adding = read_into(batch, ranges, files)
    added = adding.added
    take adding.batch
  })

  known = if added < files.size { ", and already had {files.size - added}" } else { "" }
  Console.print("added {added.with_noun("scene", "scenes")}{known}")
}

fn list_scenes(folder: Path) {
  for scene in index.all_scenes(folder) {
    size = scene.patches.sum(stored => Int(stored.patch.size))
    Console.print(
      "{scene.date} {scene.name}: {scene.bounds}, {scene.clear_count} clear, {size} bytes"
    )
  }
}

fn find_view(folder: Path, options: Find) {
  period = Period { from: options.from, to: options.to }
  if not options.fields.is_empty() {
    return finding.print_fields(folder, read_fields(options.fields), period, options.show)
  }

  parcels = options.rects.map(rect => Parcel { shape: :rect(rect) })
    + options.mask.map(file => Parcel { shape: :mask(read_mask(file)) })
  finding.print_area(folder, parcels, period, options.show)
}

fn run(command: Command) {
  match command {
    :generate(folder, options) => generate_scenes(folder.path(), options)
    :add(folder, files) => add_scenes(folder.path(), files)
    :list(folder) => list_scenes(folder.path())
    :find(folder, options) => find_view(folder.path(), options)
  }
}

fn describe(problem: index.Problem) -> Text {
  match problem {
    :no_index => "that folder has no index; `add` creates one"
    :damaged => "the index is damaged; add its scenes to a new one"
    :name_taken(name) => "the index has a different scene named {name}"
  }
}

// What a program that SIGPIPE has ended exits with, as after `| head`.
const closed_pipe_code = 141

fn main() -> u8 {
  command = cli.read<Command>("clearview") catch e { return cli.report(e) }
  run(command) catch e {
    message = match e {
      BadFile(bad) => "{bad.file}: {bad.reason}"
      index.Problem(problem) => describe(problem)
      io.Error { reason: :closed, .. } => return closed_pipe_code
      io.Error(failure) => failure.unquoted()
    }

    return io.report(1, "clearview: {system.unquoted_line(message)}")
  }

  0
}
