// Carries out a `find`: opens the index, assembles what was asked for, and then prints it.
import ./area { Area, Shape }
import ./catalog { Catalog }
import ./index { Ranges }
import ./mosaic { Period }
import ./notes { Detail }
import ./report { Report }
import ./view { View }

pub type Show = parts | totals | map

// One state of an index, and the dates that count.
type Search { contents: Catalog, ranges: Ranges, period: Period }

fn Search.open(folder: Path, period: Period) -> Search {
  (contents, ranges) = index.open(folder)
  Search { contents, ranges, period }
}

fn Search.find(self, shapes: [Shape], detail: Detail) -> View {
  view.find(@contents, @ranges, shapes, @period, detail)
}

fn Search.report_on(self, shapes: [Shape], show: Show) -> Report {
  match show {
    :parts => report.parts(@find(shapes, :rects))
    :totals => report.totals(@find(shapes, :counts))
    :map => {
      bounds = Area.of(shapes).bounds()
      lattice = report.lattice_over(bounds)
      report.map(@find(shapes, :samples(lattice)), bounds, lattice)
    }
  }
}

pub fn print_area(folder: Path, shapes: [Shape], period: Period, show: Show) {
  Search.open(folder, period).report_on(shapes, show).print()
}
