// Maps, breaks and erases bones.
part of quarry

const max_pieces = 10_000
const max_pieces_per_bone = 64

// Returns the jackets that were redrawn.
pub fn Quarry.map_bone(edit self, bone: Name, depths: Depths, outline: Outline) -> List<Name> {
  if @pieces.count_under(bone) > 0 { fail Refusal(:exists, "{bone} is already mapped") }
  piece = Piece(PieceId { bone }, outline, depths)
  @insert_piece(piece)
  @replan(@choices_where(jacket => jacket.disturbs(piece)))
}

// Returns the jackets that were redrawn. If the piece was chosen for one, both of its parts are.
pub fn Quarry.declare_break(edit self, id: PieceId, line: Line) -> List<Name> {
  piece = @piece(id)
  if @holder(id) is some(name) { @jacket(name).check_open(name) }

  (left, right) = @break_piece(piece, line)
  var choices =
    @choices_where(jacket => jacket.holds(id) or jacket.disturbs(left) or jacket.disturbs(right))
  for edit choice in choices {
    at = choice.pieces.find(id) else continue
    choice.pieces[at] = left.id
    choice.pieces.insert(at + 1, right.id)
  }

  @replan(choices)
}

// Replaces a piece with its left and right parts, and returns them. It redraws no jacket.
fn Quarry.break_piece(edit self, piece: Piece, line: Line) -> (Piece, Piece) {
  siblings = @pieces_of(piece.id.bone)
  if siblings.size >= max_pieces_per_bone {
    fail Refusal(:full, "a bone has at most {max_pieces_per_bone} pieces")
  }

  (left, right) = piece.parts_along(line, siblings[siblings.size - 1].id.number + 1)
  @pieces.remove(piece.id.key())
  @insert_piece(left)
  @insert_piece(right)
  (left, right)
}

// Whether the quotas allow each of these pieces to be broken once.
pub fn Quarry.has_room_to_break(self, ids: [PieceId]) -> Bool {
  var added = Map<Name, Int>()
  for id in ids { added.increment(id.bone) }
  @pieces.size() + ids.size <= max_pieces
    and added.all((bone, count) => @pieces.count_under(bone) + count <= max_pieces_per_bone)
}

// Returns the jackets that were redrawn.
pub fn Quarry.erase_bone(edit self, bone: Name) -> List<Name> {
  for piece in @pieces_of(bone) { @pieces.remove(piece.id.key()) }

  var choices = @choices_where(jacket => jacket.members().any(member => member.id.bone == bone))
  for edit choice in choices { choice.pieces.retain(id => id.bone != bone) }
  @replan(choices)
}

fn Quarry.insert_piece(edit self, piece: Piece) {
  if @pieces.size() >= max_pieces { fail Refusal(:full, "a quarry holds {max_pieces} pieces") }
  for row in @jackets.all() {
    jacket = row.value()
    if jacket.stage is :closed(_) and jacket.disturbs(piece) {
      fail Refusal(:frozen, "{piece.id} would be within the trench of {row.key()}, which is closed")
    }
  }

  @pieces.insert(piece.id.key(), piece)
}
