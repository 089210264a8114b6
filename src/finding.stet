// Carries out a `find`: opens the index, assembles what was asked for, and then prints it.
import cores
import io
import time { Date }
import ./area { Area, Parcel }
import ./catalog { Catalog }
import ./fields { Field }
import ./grid { Cell }
import ./index { Ranges }
import ./mosaic { Period }
import ./notes { Detail }
import ./outline
import ./report { Report }
import ./view { View }

pub type Show = parts | totals | map

// One state of an index, and the dates that count.
type Search { contents: Catalog, ranges: Ranges, period: Period }

fn Search.open(folder: Path, period: Period) -> Search {
  (contents, ranges) = index.open(folder)
  Search { contents, ranges, period }
}

fn Search.find(self, parcels: [Parcel], detail: Detail) -> View {
  view.find(@contents, @ranges, parcels, @period, detail)
}

fn Search.report_on(self, parcels: [Parcel], show: Show) -> Report {
  match show {
    :parts => report.parts(@find(parcels, :rects))
    :totals => report.totals(@find(parcels, :counts))
    :map => {
      lattice = report.lattice_over(Area.of(parcels).bounds())
      report.map(@find(parcels, :samples(lattice)), lattice)
    }
  }
}

pub fn print_area(folder: Path, parcels: [Parcel], period: Period, show: Show) {
  Search.open(folder, period).report_on(parcels, show).print()
}

// A field that has no cell has no parcels, and no report.
data Surveyed { parcels: List<Parcel>, report: Report? }

// Whether they have just the field's cells, and rule out just the dates before its own first day.
spec fn are_parcels_of(parcels: [Parcel], field: Field) -> Bool {
  (every cell: Cell {
    field.has(cell) == any parcel in parcels { parcel.shape.has(cell) }
  })
    and every parcel in parcels {
      every date: Date {
        (date < parcel.first_day) == (field.first_day is some(first) and date < first)
      }
    }
}

fn Search.survey(self, field: Field, show: Show) -> Surveyed {
  // The view is of just the field's cells and days, and is left out only if it has no cell.
  claim before view.find(_, _, asked, period, _) {
    are_parcels_of(asked, field) and period == @period
  }

  claim if succeeds { are_parcels_of(result.parcels, field) }
  claim if succeeds and result.report is none {
    every cell: Cell { not field.has(cell) }
  }

  first_day = field.first_day else area.earliest_day
  parcels =
    outline.of_polygons(field.polygons).map(part => Parcel { shape: :outline(part), first_day })
  if parcels.is_empty() { return Surveyed { parcels, report: none } }
  Surveyed { report: @report_on(parcels, show), parcels }
}

// With fewer fields than this, the cores do better to share each one's squares.
const many_fields = 8

fn Search.survey_each(self, wanted: [Field], show: Show) -> List<Surveyed> {
  if wanted.size >= many_fields { return cores.map(wanted, field => @survey(field, show)) }

  var surveyed = List<Surveyed>()
  for field in wanted { surveyed.push(@survey(field, show)) }
  surveyed
}

// A cell that's in several fields has the scene that any of them gives it, or else is missing.
fn Search.totals_of_all(self, surveyed: [Surveyed]) -> Report {
  parcels = surveyed.flat_map(each => each.parcels)
  if parcels.is_empty() { report.of_nothing() } else { @report_on(parcels, :totals) }
}

pub fn print_fields(folder: Path, wanted: [Field], period: Period, show: Show) {
  // It all comes from one state of the index, and nothing is printed while damage may yet be met.
  claim index.open.calls.size <= 1
  claim before io.write_stdout {
    Search.survey_each returned _ and Search.totals_of_all returned _
  }

  search = Search.open(folder, period)
  surveyed = search.survey_each(wanted, show)
  all = search.totals_of_all(surveyed)

  for i, each in surveyed {
    io.write_stdout("field {wanted[i].name}: {report.cells(each.report?.cell_count else 0)}\n")
    if each.report is some(found) { found.print() }
    io.write_stdout("\n")
  }

  io.write_stdout("all fields: {report.cells(all.cell_count)}\n")
  all.print()
}
