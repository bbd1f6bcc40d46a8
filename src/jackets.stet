// One jacket, and the rules for changing it.
import bytes { Bytes }
import json { Json }
import ./bare_ends { BareEnd }
import ./blocks { Block }
import ./pieces { Piece, PieceId }
import ./plans { Member, Plan }
import ./refusal { Refusal }

// A jacket keeps the lifting limit that it was closed under.
pub type Stage = open | closed(limit: Int) | lifted(limit: Int)

pub fn Stage.word(self) -> Str {
  match self {
    :open => "open"
    :closed(_) => "closed"
    :lifted(_) => "lifted"
  }
}

// It has no plan while it's empty.
pub type Jacket {
  pub readonly stage: Stage = :open,
  pub readonly plan: Plan? = none,

  // What its map warned of when it was closed. An earlier release gave no warnings.
  pub readonly warnings: List<BareEnd> = [],
}
  // No closed jacket is empty, or heavier than the limit that it was closed under.
  claim if @stage is :closed(limit) | :lifted(limit) {
    @plan is some(plan) and plan.block.kilograms <= limit
  }

pub Jacket is Json, Bytes, Equal

pub fn Jacket.new() -> Jacket { Jacket {} }

pub fn Jacket.members(self) -> [Member] {
  if @plan is some(plan) { plan.members } else { [] }
}

pub fn Jacket.holds(self, id: PieceId) -> Bool { @plan is some(plan) and plan.holds(id) }

pub fn Jacket.chosen(self) -> List<PieceId> {
  @members().filter(member => member.role is :chosen).map(member => member.id)
}

// Once a jacket has been lifted, nobody digs its trench any more.
pub fn Jacket.disturbs(self, piece: Piece) -> Bool {
  @stage is not :lifted(_) and @plan is some(plan) and plan.block.disturbs(piece)
}

// Whether it disturbs a piece that isn't one of its own.
pub fn Jacket.disturbs_outsider(self, piece: Piece) -> Bool {
  @disturbs(piece) and not @holds(piece.id)
}

pub fn Jacket.stands_in_way_of(self, block: Block) -> Bool {
  @stage is :closed(_) and @plan is some(own) and own.block.clashes_with(block)
}

// `name` is only for the refusal's words, here and below.
pub fn Jacket.check_open(self, name: Str) {
  if @stage is not :open { fail Refusal(:frozen, "{name} is {@stage.word()}") }
}

pub fn Jacket.replan(edit self, name: Str, take plan: Plan?) {
  claim if old @stage is not :open { fails and identical(self, old self) }

  @check_open(name)
  @plan = plan
}

pub fn Jacket.close(edit self, name: Str, limit: Int, take warnings: List<BareEnd>) {
  claim succeeds
    == (old @stage is :open and old @plan is some(drawn) and drawn.block.kilograms <= limit)
  claim @stage == if succeeds { :closed(limit) } else { old @stage }
  claim identical(@plan, old @plan)

  @check_open(name)
  kilograms = @plan?.block.kilograms else fail Refusal(:state, "{name} is empty")
  if kilograms > limit {
    fail Refusal(:heavy, "{name} is {kilograms} kg, and the limit is {limit} kg")
  }

  @stage = :closed(limit)
  @warnings = warnings
}

pub fn Jacket.lift(edit self, name: Str) {
  claim succeeds == (old @stage is :closed(_))
  claim @stage == if old @stage is :closed(limit) { :lifted(limit) } else { old @stage }
  claim identical(@plan, old @plan) and identical(@warnings, old @warnings)

  :closed(limit) = @stage else fail Refusal(:state, "{name} is {@stage.word()}, not closed")
  @stage = :lifted(limit)
}

pub fn Jacket.unlift(edit self, name: Str) {
  claim succeeds == (old @stage is :lifted(_))
  claim @stage == if old @stage is :lifted(limit) { :closed(limit) } else { old @stage }
  claim identical(@plan, old @plan) and identical(@warnings, old @warnings)

  :lifted(limit) = @stage else fail Refusal(:state, "{name} is {@stage.word()}, not lifted")
  @stage = :closed(limit)
}
