// Grows a block from the pieces that the mapper chose, until its trench is clear of all the others.
import ./blocks { Block, Contents }
import ./parameters { Parameters }
import ./pieces { Piece, PieceId }

pub type Role = chosen | pulled

// `added_kilograms` is how much heavier the block became when this piece joined it.
pub data Member { id: PieceId, role: Role, added_kilograms: Int }

// The members are in the order that they joined.
pub data Plan { members: List<Member>, block: Block }

// `ground` is every piece that's still in the quarry.
pub fn grow(chosen: [Piece], ground: [Piece], parameters: Parameters) -> Plan {
  require chosen.size > 0

  var draft = Draft(chosen[0], parameters)
  for piece in chosen[1..] { draft.add(piece, :chosen) }

  loop {
    in_the_way = ground.filter(piece => draft.cuts(piece))
    if in_the_way.is_empty() { return draft.plan }

    // Each piece moves the trench, which may then miss the next one.
    for piece in in_the_way {
      if draft.cuts(piece) { draft.add(piece, :pulled) }
    }
  }
}

type Draft { plan: Plan, held: Set<PieceId>, contents: Contents, parameters: Parameters }

fn Draft.new(first: Piece, parameters: Parameters) -> Draft {
  contents = Contents(first)
  block = contents.draw_block(parameters)
  member = Member { id: first.id, role: :chosen, added_kilograms: block.kilograms }
  Draft { plan: Plan { members: [member], block }, held: Set.of([first.id]), contents, parameters }
}

fn Draft.add(edit self, piece: Piece, role: Role) {
  @contents.add(piece)
  block = @contents.draw_block(@parameters)
  added_kilograms = block.kilograms - @plan.block.kilograms
  @plan.members.push(Member { id: piece.id, role, added_kilograms })
  @plan.block = block
  @held.add(piece.id)
}

fn Draft.cuts(self, piece: Piece) -> Bool {
  @plan.block.disturbs(piece) and not @held.has(piece.id)
}
