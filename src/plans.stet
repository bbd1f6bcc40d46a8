// Grows a block from the pieces that the mapper chose, until its trench is clear of all the others.
import ./blocks { Block, Contents }
import ./parameters { Parameters }
import ./pieces { Piece, PieceId }

pub type Role = chosen | pulled

// `added_kilograms` is how much heavier the block became when this piece joined it.
pub data Member { id: PieceId, role: Role, added_kilograms: Int }

// The members are in the order that they joined.
pub data Plan { members: List<Member>, block: Block }

pub fn Plan.holds(self, id: PieceId) -> Bool { @members.any(member => member.id == id) }

// `ground` is every piece that's still in the quarry.
pub fn grow(chosen: [Piece], ground: [Piece], parameters: Parameters) -> Plan {
  require chosen.size > 0

  // The block holds all that was chosen, and its trench disturbs no piece that's left out.
  claim every piece in chosen { result.holds(piece.id) }
  claim every piece in ground { result.holds(piece.id) or not result.block.disturbs(piece) }

  var draft = Draft(chosen[0], parameters)
  for piece in chosen[1..] { draft.add(piece, :chosen) }

  loop {
    in_the_way = ground.filter(piece => draft.cuts(piece))
    if in_the_way.is_empty() { return draft.plan }

    // Each piece moves the trench, which may then miss the next one.
    for piece in in_pulling_order(in_the_way, draft.contents, parameters.margin) {
      if draft.cuts(piece) { draft.add(piece, :pulled) }
    }
  }
}

// A broken neighbor brings its break, and the block may then end there. So the pieces that would
// spoil the most such breaks go last, by which time the trench may no longer reach them.
fn in_pulling_order(pieces: [Piece], contents: Contents, margin: Size) -> List<Piece> {
  var faces = Set.of(pieces.flat_map(piece => piece.broken_sides()))
  faces.retain(face => contents.allows_face(face))

  spoiled = pieces.map(piece => faces.count(face => not piece.allows_face(face, margin)))
  List.filled_by(pieces.size, i => i).sorted_by(i => spoiled[i]).map(i => pieces[i])
}

type Draft { plan: Plan, held: Set<PieceId>, contents: Contents }
  claim every id in @held { @plan.holds(id) }

fn Draft.new(first: Piece, parameters: Parameters) -> Draft {
  contents = Contents(first, parameters)
  block = contents.draw_block()
  member = Member { id: first.id, role: :chosen, added_kilograms: block.kilograms }
  Draft { plan: Plan { members: [member], block }, held: Set.of([first.id]), contents }
}

fn Draft.add(edit self, piece: Piece, role: Role) {
  @contents.add(piece)
  block = @contents.draw_block()
  added_kilograms = block.kilograms - @plan.block.kilograms
  @plan.members.push(Member { id: piece.id, role, added_kilograms })
  @plan.block = block
  @held.add(piece.id)
}

fn Draft.cuts(self, piece: Piece) -> Bool {
  @plan.block.disturbs(piece) and not @held.has(piece.id)
}
