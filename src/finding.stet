// Carries out a `find`: opens the index, assembles what was asked for, and then prints it.
import cores
import io
import ./area { Area, Shape }
import ./catalog { Catalog }
import ./fields { Field }
import ./grid { Cell }
import ./index { Ranges }
import ./mosaic { Period }
import ./notes { Detail }
import ./outline
import ./report { Report }
import ./view { View }

pub type Show = parts | totals | map

// One state of an index, and the dates that count.
type Search { contents: Catalog, ranges: Ranges, period: Period }

fn Search.open(folder: Path, period: Period) -> Search {
  (contents, ranges) = index.open(folder)
  Search { contents, ranges, period }
}

fn Search.find(self, shapes: [Shape], detail: Detail) -> View {
  view.find(@contents, @ranges, shapes, @period, detail)
}

fn Search.report_on(self, shapes: [Shape], show: Show) -> Report {
  match show {
    :parts => report.parts(@find(shapes, :rects))
    :totals => report.totals(@find(shapes, :counts))
    :map => {
      bounds = Area.of(shapes).bounds()
      lattice = report.lattice_over(bounds)
      report.map(@find(shapes, :samples(lattice)), bounds, lattice)
    }
  }
}

pub fn print_area(folder: Path, shapes: [Shape], period: Period, show: Show) {
  Search.open(folder, period).report_on(shapes, show).print()
}

// A field that has no cell has no shapes, and no report.
data Surveyed { shapes: List<Shape>, report: Report? }

spec fn are_shapes_of(shapes: [Shape], field: Field) -> Bool {
  every cell: Cell {
    field.has(cell) == any shape in shapes { shape.has(cell) }
  }
}

fn Search.survey(self, field: Field, show: Show) -> Surveyed {
  // The view is of just the field's cells, and is left out only if there are none.
  claim before view.find(_, _, asked, period, _) {
    are_shapes_of(asked, field) and period == @period
  }

  claim if succeeds { are_shapes_of(result.shapes, field) }
  claim if succeeds and result.report is none {
    every cell: Cell { not field.has(cell) }
  }

  shapes = outline.of_polygons(field.polygons).map(part => Shape.outline(part))
  if shapes.is_empty() { return Surveyed { shapes, report: none } }
  Surveyed { report: @report_on(shapes, show), shapes }
}

// With fewer fields than this, the cores do better to share each one's squares.
const many_fields = 8

fn Search.survey_each(self, wanted: [Field], show: Show) -> List<Surveyed> {
  if wanted.size >= many_fields { return cores.map(wanted, field => @survey(field, show)) }

  var surveyed = List<Surveyed>()
  for field in wanted { surveyed.push(@survey(field, show)) }
  surveyed
}

fn Search.totals_of_all(self, surveyed: [Surveyed]) -> Report {
  shapes = surveyed.flat_map(each => each.shapes)
  if shapes.is_empty() { report.of_nothing() } else { @report_on(shapes, :totals) }
}

pub fn print_fields(folder: Path, wanted: [Field], period: Period, show: Show) {
  // It all comes from one state of the index, and nothing is printed while damage may yet be met.
  claim index.open.calls.size <= 1
  claim before io.write_stdout {
    Search.survey_each returned _ and Search.totals_of_all returned _
  }

  search = Search.open(folder, period)
  surveyed = search.survey_each(wanted, show)
  all = search.totals_of_all(surveyed)

  for i, each in surveyed {
    io.write_stdout("field {wanted[i].name}: {report.cells(each.report?.cell_count else 0)}\n")
    if each.report is some(found) { found.print() }
    io.write_stdout("\n")
  }

  io.write_stdout("all fields: {report.cells(all.cell_count)}\n")
  all.print()
}
