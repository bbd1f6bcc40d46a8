// Finds the lines along which a jacket can be split.
import ./pieces { Name, PieceId }
import ./quarry { Quarry }
import ./splits { Line }

// A line that SPLIT accepts, the kilograms on each side of it and the pieces that it breaks.
pub data Seam { line: Line, left: Int, right: Int, broken: List<PieceId> }

// Splits a copy of the quarry, so the seam or the refusal is just what SPLIT would give.
pub fn try_line(quarry: Quarry, name: Name, line: Line) -> Seam {
  new = quarry.unused_jacket_name()
  var draft = copy quarry

  // allow(lost-edit): this is a dry run.
  split = draft.split(name, line, new)
  Seam { line, left: weight(draft, name), right: weight(draft, new), broken: split.broken }
}

fn weight(quarry: Quarry, name: Name) -> Int {
  quarry.jacket(name).plan?.block.kilograms else panic("a split leaves neither jacket empty")
}
