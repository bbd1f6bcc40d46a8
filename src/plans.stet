// Grows a block from the pieces that the mapper chose, until its trench is clear of all the others.
import ./blocks { Block, Contents }
import ./parameters { Parameters }
import ./pieces { Piece, PieceId }

pub type Role = chosen | pulled

// `added_kilograms` is how much heavier the block became when this piece joined it.
pub data Member { id: PieceId, role: Role, added_kilograms: Int }

// The members are in the order that they joined.
pub data Plan { members: List<Member>, block: Block }

pub fn Plan.holds(self, id: PieceId) -> Bool { @members.any(member => member.id == id) }

// `ground` is every piece that's still in the quarry.
pub fn grow(chosen: [Piece], ground: [Piece], parameters: Parameters) -> Plan {
  require chosen.size > 0

  // The block holds all that was chosen, and its trench disturbs no piece that's left out.
  claim every piece in chosen { result.holds(piece.id) }
  claim every piece in ground { result.holds(piece.id) or not result.block.disturbs(piece) }

  // Each other piece that it holds was disturbed by the block around those before it.
  claim any history: History {
    history.explains(result, parameters) and history.is_drawn_from(result, chosen, ground)
  }

  var draft = Draft(chosen[0], parameters)
  for i, piece in chosen[1..] {
    invariant draft.history.is_drawn_from(draft.plan, chosen[..i + 1], ground)
    invariant draft.plan.members.size == i + 1

    draft.add(piece, :chosen)
  }

  loop {
    invariant draft.history.is_drawn_from(draft.plan, chosen, ground)

    in_the_way = ground.filter(piece => draft.disturbs_outsider(piece))
    if in_the_way.is_empty() { return draft.plan }

    // Each piece moves the trench, which may then miss the next one.
    for piece in in_pulling_order(in_the_way, draft.contents, parameters.margin) {
      if draft.disturbs_outsider(piece) { draft.add(piece, :pulled) }
    }
  }
}

// Whether two plans differ in nothing but their weights.
pub fn Plan.has_layout_of(self, other: Plan) -> Bool {
  @block.has_shape_of(other.block)
    and @members.map(member => (member.id, member.role))
      == other.members.map(member => (member.id, member.role))
}

// The same plan at another density or plaster, or none if these pieces don't get that block now, as
// may be so if an earlier release drew it. `pieces` are the members, in order.
pub fn Plan.reweighed(self, pieces: [Piece], parameters: Parameters) -> Plan? {
  require pieces.size == @members.size > 0
  claim if result is some(plan) { plan.has_layout_of(self) }

  // The block's weight before each member joined, and then its weight with them all.
  var totals: List<Int> = [0]
  block = try @block.drawn_again(pieces, parameters, contents => {
    totals.push(contents.draw_block().kilograms)
  })

  totals.push(block.kilograms)
  members = List.filled_by(@members.size, i => Member {
    ..@members[i],
    added_kilograms: totals[i + 1] - totals[i],
  })

  Plan { members, block }
}

// A broken neighbor brings its break, and the block may then end there. So the pieces that lie
// past the most such breaks go last, by which time the trench may no longer reach them. Among
// equals, the ones that would spoil the most breaks do.
pub fn in_pulling_order(pieces: [Piece], contents: Contents, margin: Size) -> List<Piece> {
  claim every piece in result { pieces.has(piece) }

  var faces = Set.of(pieces.flat_map(piece => piece.broken_sides()))
  faces.retain(face => contents.allows_face(face))

  ranks = pieces.map(
    piece => (
      faces.count(face => piece.lies_past(face)),
      faces.count(face => not piece.allows_face(face, margin)),
    )
  )
  List.filled_by(pieces.size, i => i).sorted_by(i => ranks[i]).map(i => pieces[i])
}

type Draft { plan: Plan, held: Set<PieceId>, contents: Contents, history: ProofOnly<History> }
  claim every id in @held { @plan.holds(id) }
  claim every member in @plan.members { @held.has(member.id) }
  claim @history.explains(@plan, @contents.parameters) and @history.pieces == @contents.pieces

fn Draft.new(first: Piece, parameters: Parameters) -> Draft {
  claim result.contents.parameters == parameters and result.history.pieces == [first]
  claim result.plan.members.size == 1 and result.plan.members[0].role is :chosen

  contents = Contents(first, parameters)
  block = contents.draw_block()
  member = Member { id: first.id, role: :chosen, added_kilograms: block.kilograms }
  spec start = History { pieces: [first], stages: [contents], blocks: [block] }
  Draft {
    plan: Plan { members: [member], block },
    held: Set.of([first.id]),
    contents,
    history: proof_only(start),
  }
}

fn Draft.add(edit self, piece: Piece, role: Role) {
  proved require role is :chosen or (@plan.block.disturbs(piece) and not @held.has(piece.id))
  claim @contents.parameters == old @contents.parameters
  claim @history.pieces == old @history.pieces + [piece]
  claim @plan.members.size == old @plan.members.size + 1
  claim every i, member in old @plan.members { @plan.members[i] == member }
  claim @plan.members[@plan.members.size - 1].role == role

  @contents.add(piece)
  block = @contents.draw_block()
  added_kilograms = block.kilograms - @plan.block.kilograms
  @plan.members.push(Member { id: piece.id, role, added_kilograms })
  @plan.block = block
  @held.add(piece.id)
  @history = proof_only(
    History {
      pieces: @history.pieces + [piece],
      stages: @history.stages + [@contents],
      blocks: @history.blocks + [@plan.block],
    }
  )
}

fn Draft.disturbs_outsider(self, piece: Piece) -> Bool {
  not @held.has(piece.id) and @plan.block.disturbs(piece)
}

// ## How a plan came about

// The pieces in the order that they joined, with the contents and the block after each one did.
pub spec data History { pieces: List<Piece>, stages: List<Contents>, blocks: List<Block> }

pub spec fn History.explains(self, plan: Plan, parameters: Parameters) -> Bool {
  count = plan.members.size
  if count == 0 or not (count == @pieces.size == @stages.size == @blocks.size) { return false }

  is_each_block_drawn = every i, contents in @stages {
    contents.pieces == @pieces[..i + 1]
      and contents.parameters == parameters
      and contents.draw_block() == @blocks[i]
  }

  is_each_weight_shown = every i, member in plan.members {
    before = if i == 0 { 0 } else { @blocks[i - 1].kilograms }
    member.id == @pieces[i].id and member.added_kilograms == @blocks[i].kilograms - before
  }

  is_each_pull_forced = every i, member in plan.members {
    is_new = every j in 0..i { @pieces[j].id != member.id }
    member.role is :chosen or (i > 0 and is_new and @blocks[i - 1].disturbs(@pieces[i]))
  }

  plan.block == @blocks[count - 1]
    and is_each_block_drawn
    and is_each_weight_shown
    and is_each_pull_forced
}

// Whether the chosen pieces came first, and all the rest were pulled from the ground.
pub spec fn History.is_drawn_from(self, plan: Plan, chosen: [Piece], ground: [Piece]) -> Bool {
  chosen.size <= @pieces.size
    and @pieces.size == plan.members.size
    and every i, member in plan.members {
      if i < chosen.size {
        member.role is :chosen and @pieces[i] == chosen[i]
      } else {
        member.role is :pulled and ground.has(@pieces[i])
      }
    }
}
