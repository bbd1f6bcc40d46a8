// Divides an open jacket into two.
part of quarry

// The pieces that a split broke, by their old names, and the other jackets that it redrew.
pub data Split { broken: List<PieceId>, redrawn: List<Name> }

pub fn Quarry.plan_to_split(self, name: Name) -> Plan {
  jacket = @jacket(name)
  jacket.check_open(name)
  jacket.plan else fail Refusal(:state, "{name} is empty")
}

// What's on the right of the line goes into a new jacket.
pub fn Quarry.split(edit self, name: Name, line: Line, new: Name) -> Split {
  pieces = @pieces_in(@plan_to_split(name))
  @open(new)
  @set_plan(name, none)
  division = splits.divide(pieces, line, piece => @break_piece(piece, line))

  halves = [
    Choice { jacket: name, pieces: division.pieces_on(:left).map(piece => piece.id) },
    Choice { jacket: new, pieces: division.pieces_on(:right).map(piece => piece.id) },
  ]
  new_parts = division.parts.filter(part => part.piece.id != part.origin)
  others = @choices_where(jacket => new_parts.any(part => jacket.disturbs(part.piece)))

  if @draw_until_dispute(halves[..] + others) is some(dispute) {
    spoiler = division.spoiler(@parameters.margin) else fail dispute.without_name(new).refusal()
    fail Refusal(:conflict, "{spoiler} would lose its margin at that line")
  }

  Split { broken: division.broken, redrawn: others.map(choice => choice.jacket) }
}

// A refused split opens no jacket, and SEAMS has no name for one, so neither uses the new name.
fn Dispute.without_name(take self, new: Name) -> Dispute {
  if @claimant == new { @claimant = "the new jacket" }
  if @holder == new { @holder = "the new jacket" }
  self
}
