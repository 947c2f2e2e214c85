// Colors the plane by a function's value. The hue is its phase, and each band doubles its size.
import ./complex { Complex }
import ./drawing { height, unit, width }
import ./marks { Factors }
import ./quadrature { value_at }

// Red, green and blue are each strongest at one of these phases, a third of a turn apart.
const red = Complex { re: 1.0 }
const green = Complex { re: -0.5, im: 0.866 }
const blue = Complex { re: -0.5, im: -0.866 }

// Each band brightens slowly, and then falls back over this share of its width.
const band_edge = 0.06

pub fn rows_for(columns: Size) -> Size {
  (F64(columns) * height / width).to_int_clamped(0, columns)
}

// Returns four bytes for each pixel, from the top left: red, green, blue and opacity.
pub fn paint(factors: Factors, columns: Size) -> List<u8> {
  rows = rows_for(columns)
  step = width / unit / F64(columns)
  var pixels = List.filled(columns * rows * 4, u8(255))
  for row in 0..rows {
    for column in 0..columns {
      z = Complex { re: F64(2 * column + 1 - columns), im: F64(rows - 2 * row - 1) } * step / 2.0
      value = value_at(factors, z)
      (phase, light) = (value.direction(), brightness(value.abs()))
      at = (row * columns + column) * 4
      pixels[at] = byte(light * (92.0 + 80.0 * phase.dot(red)))
      pixels[at + 1] = byte(light * (88.0 + 42.0 * phase.dot(green)))
      pixels[at + 2] = byte(light * (134.0 + 62.0 * phase.dot(blue)))
    }
  }

  pixels
}

fn brightness(size: F64) -> F64 {
  doublings = size.log2()
  share = doublings - doublings.floor()
  0.76 + 0.24 * min(share / (1.0 - band_edge), (1.0 - share) / band_edge)
}

fn byte(level: F64) -> u8 { u8(level.to_int_clamped(0, 255)) }
