// Reads back what was given to each scene, by asking for a sample of every cell.
import ./grid { Rect }
import ./lattice { Lattice }
import ./notes { Detail, Notes }
import ./plain

pub fn every_cell(ground: Rect) -> Detail {
  :samples(Lattice { bounds: ground, width: 1, height: 1 })
}

// Returns a rank and the numbers of its cells for each block, in the order that they were given.
pub fn parts_in(given: Notes, ground: Rect) -> List<(Size, List<Int>)> {
  cells = given.found.samples.map(sample => {
    (
      sample.rank,
      plain.number_of(ground.x + sample.mark % ground.width, ground.y + sample.mark / ground.width),
    )
  })

  cells
    .chunks_by(cell => (cell.0, cell.1 / 4096))
    .map(part => (part[0].0, part.map(cell => cell.1).sorted()))
}
