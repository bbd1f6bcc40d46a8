// Records that a jacket has left the ground, and takes that back if nothing is in the way.
part of quarry

pub fn Quarry.lift(edit self, name: Name) {
  var jacket = @jacket(name)
  jacket.lift(name)
  @jackets.put(name, jacket)
}

// Since the jacket was lifted, the dig may have gone on as if it weren't there.
pub fn Quarry.unlift(edit self, name: Name) {
  var jacket = @jacket(name)
  jacket.unlift(name)
  plan = jacket.plan else panic("a closed jacket isn't empty")

  // The mapper can't plan a way around a closed jacket, so that refusal comes first.
  @check_no_clash(name, plan.block)
  @check_out_of_trenches(name, @pieces_in(plan))
  @check_trench_is_clear(name, plan.block)
  @jackets.put(name, jacket)
}

// `name` is still lifted, here and below, so its own block and pieces aren't in the way.
fn Quarry.check_no_clash(self, name: Name, block: Block) {
  clashing = @closed_in_way_of(block)
  if not clashing.is_empty() {
    fail Refusal(:conflict, "{name} would clash with closed {clashing.join(", ")}")
  }
}

fn Quarry.check_out_of_trenches(self, name: Name, pieces: [Piece]) {
  for row in @jackets.all() {
    other = row.value()
    piece = pieces.first_where(piece => other.disturbs(piece)) else continue
    fail refusal.trench_would_cut(row.key(), piece.id, name)
  }
}

fn Quarry.check_trench_is_clear(self, name: Name, block: Block) {
  ground = @pieces_in_ground()
  piece = ground.first_where(piece => block.disturbs(piece)) else return
  fail refusal.trench_would_cut(name, piece.id, @holder(piece.id))
}
