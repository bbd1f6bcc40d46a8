// The map for whoever opens a jacket in the laboratory. It's drawn only from the jacket's block,
// pieces and warnings, so once those are frozen, the map is too.
import unicode
import ./bare_ends { BareEnd }
import ./blocks { Block }
import ./geometry
import ./pieces { Piece }
import ./sketch { Sketch }

const marks = "ABCDEFGHIJKLMNOPQRSTUVWXYZabcdefghijklmnopqrstuvwxyz0123456789"

// The pieces after the 62nd share a mark, and are told apart by their places in the legend.
fn mark_for(index: Int) -> u8 { marks.get(index) else '*' }

pub fn draw(block: Block, pieces: [Piece], warnings: Set<BareEnd>) -> Text {
  bounds = geometry.bounds_of(block.corners)
  var sketch = Sketch(bounds)
  draw_rock(edit sketch, block)

  // The deepest are drawn first, so that the sketch shows what's met first from above.
  order = List
    .filled_by(pieces.size, i => i)
    .sorted_by(i => (-pieces[i].depths.top, -geometry.twice_area(pieces[i].outline)))
  for i in order { sketch.fill(pieces[i].outline, mark_for(i)) }

  var lines: List<Text> = [
    "block {bounds} {block.depths}",
    "seen from above, north is up; a column is {sketch.column_width} mm, a row {sketch.row_height()} mm",
  ]
  lines.extend(sketch.lines())
  lines.push("# plaster   . rock   ! split at a break, bone right under the plaster")

  legend = List.filled_by(pieces.size, i => legend_row(pieces[i], mark_for(i), block, sketch))
  lines.push(unicode.format_table(legend, []).trim_end())
  for piece in pieces {
    for crack in piece.breaks {
      if not piece.touches(crack) { continue }

      lines.push("{piece.id} is broken along {crack.from} {crack.to}")
      if warnings.has(BareEnd { piece: piece.id, side: crack.side }) {
        lines.push("{piece.id} may be right under the plaster at that break")
      }
    }
  }

  lines.push("block corners {geometry.list_points(block.corners)}")
  lines.join("\n")
}

fn draw_rock(edit sketch: Sketch, block: Block) {
  sketch.fill(block.corners, '.')
  for i, from in block.corners {
    to = geometry.corner_after(block.corners, i)
    sketch.line(from, to, if block.is_split_along(from, to) { '!' } else { '#' })
  }
}

fn legend_row(piece: Piece, mark: u8, block: Block, sketch: Sketch) -> List<Text> {
  top = piece.depths.top - block.depths.top
  bottom = piece.depths.bottom - block.depths.top
  var row: List<Text> = [
    "{Char(mark)}",
    "{piece.id}",
    "{piece.bounds}",
    "{top}..{bottom} mm below the top",
  ]
  if not sketch.shows(mark) { row.push("(hidden)") }
  row
}
