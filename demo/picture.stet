// Draws the stars in a terminal, as they look from above.

import ./star { Star }

const columns = 100
const rows = 32

// A character is about twice as tall as it's wide.
const column_width: F32 = 0.12
const row_height: F32 = 0.24

// After the first two, each shade stands for twice as many stars as the one before.
const shades = " .,:;+*x%#@"

pub fn draw(stars: [Star]) -> Text {
  var counts = List.filled(rows, [0; columns])
  for star in stars {
    column = (F32(columns) / 2.0 + star.position.x / column_width).floor().to_int(0, columns - 1)
    row = (F32(rows) / 2.0 - star.position.y / row_height).floor().to_int(0, rows - 1)
    if row is some(r) and column is some(c) { counts[r][c] += 1 }
  }

  // The unit grows with the number of stars, so that a larger run doesn't wash the picture out.
  unit = 1 + stars.size / 40_000
  counts.map(row => line_of(row, unit)).join("\n")
}

fn line_of(counts: [Int], unit: Int) -> Text {
  var line = ""
  for count in counts {
    line.push(shades[min(u64(count / unit).bit_width(), shades.size - 1)])
  }

  line.trim_end()
}
