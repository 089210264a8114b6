// A field's boundary, as it's drawn.
import ./grid

// Corners are placed to a hundredth of a cell.
pub const cell_size = 100

pub type Hundredths = Int where 0 <= it <= cell_size * grid.side
pub data Corner { x: Hundredths, y: Hundredths }

pub type Ring = List<Corner> where it.size >= 4 and it[0] == it[it.size - 1]

pub data Polygon { rings: List<Ring> } where rings.size > 0
