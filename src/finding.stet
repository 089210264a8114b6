// Carries out a `find`: opens the index, assembles what was asked for, and then prints it.
import cores
import io
import time { Date }
import ./area { Area, Parcel }
import ./fields { Field }
import ./grid { Cell }
import ./index { Ranges }
import ./lattice { Lattice }
import ./mosaic { Period }
import ./notes { Detail }
import ./outline
import ./overview { Overview }
import ./report { Report }
import ./search
import ./view { View }

pub type Show = parts | totals | map

// `find` has to return the view of the parcels.
fn report_on<E>(parcels: [Parcel], show: Show, find: fn(Detail) -> View fails E) -> Report fails E {
  match show {
    :parts => report.parts(find(:rects))
    :totals => report.totals(find(:counts))
    :map => {
      lattice = Lattice.over(Area.of(parcels).bounds())
      report.map(find(:samples(lattice)), lattice)
    }
  }
}

pub fn print_area(folder: Path, parcels: [Parcel], period: Period, show: Show) {
  (contents, ranges) = index.open(folder)
  found = report_on(parcels, show, detail => {
    search.run(contents, ranges, parcels, period, detail).into_view()
  })

  found.print()
}

// Whether they have just the field's cells, and rule out just the dates before its own first day.
spec fn are_parcels_of(parcels: [Parcel], field: Field) -> Bool {
  (every cell: Cell {
    field.has(cell) == any parcel in parcels { parcel.shape.has(cell) }
  })
    and every parcel in parcels {
      every date: Date {
        (date < parcel.first_day) == (field.first_day is some(first) and date < first)
      }
    }
}

// A field's ground and days. One that has no cell has no parcels.
type Plot { field: ProofOnly<Field>, parcels: List<Parcel> }
  claim are_parcels_of(@parcels, @field)

fn Plot.of(field: Field) -> Plot {
  claim result.field == field

  first_day = field.first_day else area.earliest_day
  parcels =
    outline.of_polygons(field.polygons).map(part => Parcel { shape: :outline(part), first_day })
  Plot { field: proof_only(field), parcels }
}

fn Plot.survey(self, all: Overview, ranges: Ranges, show: Show) -> Report? {
  proved require overview.are_among(@parcels, all.whole.parcels)

  // The view is of just the field's cells and days, and is left out only if it has no cell.
  claim before Overview.find(_, _, asked, _) { are_parcels_of(asked, @field) }
  claim if succeeds and result is none {
    every cell: Cell { not @field.has(cell) }
  }

  if @parcels.is_empty() { return none }
  report_on(@parcels, show, detail => all.find(ranges, @parcels, detail))
}

// With fewer fields than this, the cores do better to share each one's squares.
const many_fields = 8

fn survey_each(plots: [Plot], all: Overview, ranges: Ranges, show: Show) -> List<Report?> {
  proved require every plot in plots { overview.are_among(plot.parcels, all.whole.parcels) }

  if plots.size >= many_fields {
    return cores.map(plots, plot => plot.survey(all, ranges, show))
  }

  var reports = List<Report?>()
  for plot in plots { reports.push(plot.survey(all, ranges, show)) }
  reports
}

// Returns a report on each field that has a cell, and then their totals. In those, a cell that's in
// several fields has the scene that any of them gives it, or else is missing.
fn survey_all(
  folder: Path,
  wanted: [Field],
  period: Period,
  show: Show,
) -> (List<Report?>, Report) {
  claim before Overview.of(_, _, _, dates) { dates == period }

  (contents, ranges) = index.open(folder)
  plots = if wanted.size >= many_fields { cores.map(wanted, Plot.of) } else { wanted.map(Plot.of) }
  if plots.all(plot => plot.parcels.is_empty()) {
    return (plots.map(_ => none), report.of_nothing())
  }

  all = Overview.of(contents, ranges, plots.flat_map(plot => plot.parcels), period)
  (survey_each(plots, all, ranges, show), report.totals(all.whole.view))
}

pub fn print_fields(folder: Path, wanted: [Field], period: Period, show: Show) {
  // It all comes from one state of the index, and nothing is printed while damage may yet be met.
  claim index.open.calls.size <= 1
  claim before io.write_stdout { survey_all returned _ }

  (reports, all) = survey_all(folder, wanted, period, show)
  for i, each in reports {
    io.write_stdout("field {wanted[i].name}: {report.cells(each?.cell_count else 0)}\n")
    if each is some(found) { found.print() }
    io.write_stdout("\n")
  }

  io.write_stdout("all fields: {report.cells(all.cell_count)}\n")
  all.print()
}
