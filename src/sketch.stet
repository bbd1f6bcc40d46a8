// A plan of a block, drawn in characters with north at the top.
import ./geometry { Bounds, Point }

// A sketch fits a printed page. A character is twice as tall as it's wide.
const max_columns = 72
const max_rows = 36

pub type Sketch { bounds: Bounds, pub readonly column_width: Int, rows: List<List<u8>> }

pub fn Sketch.new(bounds: Bounds) -> Sketch {
  length = bounds.east - bounds.west
  width = bounds.north - bounds.south
  column_width = round_scale(max(length / max_columns, width / (2 * max_rows)) + 1)
  blank_row = List.filled(length / column_width + 1, u8(' '))
  Sketch { bounds, column_width, rows: List.filled(width / (2 * column_width) + 1, blank_row) }
}

// Rounds up to a scale that's easy to count in.
fn round_scale(millimeters: Int) -> Int {
  if millimeters <= 5 { millimeters } else { millimeters.round_up(5) }
}

pub fn Sketch.row_height(self) -> Int { 2 * @column_width }

fn Sketch.plot(edit self, point: Point, mark: u8) {
  row = (@bounds.north - point.y) / @row_height()
  column = (point.x - @bounds.west) / @column_width
  @rows[row][column] = mark
}

pub fn Sketch.line(edit self, from: Point, to: Point, mark: u8) {
  across = (to.x - from.x).abs() / @column_width
  down = (to.y - from.y).abs() / @row_height()
  steps = max(across, down) + 1
  for step in 0..=steps { @plot(geometry.along(from, to, step, steps), mark) }
}

// The edges are drawn too, so that a bone that's thinner than a character still shows.
pub fn Sketch.fill(edit self, polygon: [Point], mark: u8) {
  extent = geometry.bounds_of(polygon)
  height = @row_height()
  width = @column_width
  for row in (@bounds.north - extent.north) / height..=(@bounds.north - extent.south) / height {
    for column in (extent.west - @bounds.west) / width..=(extent.east - @bounds.west) / width {
      middle = Point {
        x: @bounds.west + column * width + width / 2,
        y: @bounds.north - row * height - height / 2,
      }

      if geometry.encloses(polygon, middle) { @rows[row][column] = mark }
    }
  }

  for i, corner in polygon { @line(corner, geometry.corner_after(polygon, i), mark) }
}

pub fn Sketch.shows(self, mark: u8) -> Bool { @rows.any(row => row.has(mark)) }

pub fn Sketch.lines(self) -> List<Text> { @rows.map(row => row.trim_end().utf8_lossy()) }
