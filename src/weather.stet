// Makes up scenes with clouds, for trying the index out.
import random
import shading
import time { Date }
import vectors { Vec2 }
import ./grid { Length, Rect }
import ./pbm { Mask }

// The cloud's thickness is worked out at every fourth cell, and blended in between.
const spacing = 4
const band_rows = 16 * spacing

// A cell is clear if the cloud over it is thinner than `limit`. The largest clouds are about `size`
// cells across, and `offset` picks this sky's part of the noise.
data Sky { offset: Vec2<F32>, size: F32, limit: F32 }

// Returns a square scene around a random cell of the area.
pub fn scene(area: Rect, side: Length, date: Date, edit rng: random.Rng) -> Mask {
  // A scene that would hang over the grid's edge is moved back onto it.
  x = (area.x + rng.below(area.width) - side / 2).clamp(0, grid.side - side)
  y = (area.y + rng.below(area.height) - side / 2).clamp(0, grid.side - side)
  bounds = Rect { x, y, width: side, height: side }
  (east, south) = rng.float32_pair()
  sky = Sky {
    offset: Vec2 { x: 500.0 * east, y: 500.0 * south },
    size: F32(side.clamp(16, 4096)) / 4.0,
    limit: F32(rng.between(-25, 25)) / 100.0,
  }

  row_size = pbm.row_size(bounds)
  var rows = List.filled(row_size * side, u8(0))
  rows.parallel_chunks(band_rows * row_size, (first, edit band) => {
    sky.paint(first / row_size, row_size, edit band)
  })

  Mask { bounds, date, rows }
}

// Adds up ever finer layers of noise, so that clouds have ragged edges.
fn Sky.thickness(self, x: Int, y: Int) -> F32 {
  var total = F32(0), size = @size, weight = F32(1)
  while size >= F32(spacing) {
    at = Vec2 { x: @offset.x + F32(x) / size, y: @offset.y + F32(y) / size }
    total += weight * (shading.noise(at) - 0.5)
    size /= 2.1
    weight *= 0.6
  }

  total
}

fn Sky.samples(self, y: Int, row_size: Int) -> List<F32> {
  List.filled_by(8 * row_size / spacing + 1, i => @thickness(i * spacing, y))
}

fn blend(from: F32, to: F32, step: Int) -> F32 { from + (to - from) * F32(step) / F32(spacing) }

fn Sky.paint(self, top: Int, row_size: Int, edit band: [u8]) {
  var above = List<F32>(), below = @samples(top, row_size)
  for row in 0..band.size / row_size {
    if row % spacing == 0 {
      above = replace(edit below, @samples(top + row + spacing, row_size))
    }

    for i in 0..above.size - 1 {
      west = blend(above[i], below[i], row % spacing)
      east = blend(above[i + 1], below[i + 1], row % spacing)
      edit byte = band[row * row_size + i * spacing / 8]
      for step in 0..spacing { byte = (byte <<% 1) | u8(blend(west, east, step) < @limit) }
    }
  }
}
