// Ways around the commands, for tests that need a quarry which no command would leave.

fn Quarry.put_piece(edit self, piece: Piece) { @pieces.put(piece.id.key(), piece) }

// Gives an open jacket a plan, however that was drawn.
pub fn put_plan(edit quarry: Quarry, name: Name, plan: Plan) { quarry.set_plan(name, plan) }

// Closes a jacket as an earlier release did, whatever is in its way and with no warnings.
pub fn close_blindly(edit quarry: Quarry, name: Name) {
  var jacket = quarry.jacket(name)
  jacket.close(name, quarry.parameters.limit, [])
  quarry.jackets.put(name, jacket)
}
