// One jacket, and the rules for changing it.
import bytes { Bytes }
import json { Json }
import ./pieces { Piece, PieceId }
import ./plans { Member, Plan }

// It has no plan while it's empty.
pub type Jacket { pub readonly plan: Plan? = none }

pub Jacket is Json, Bytes, Equal

pub fn Jacket.new() -> Jacket { Jacket {} }

pub fn Jacket.members(self) -> [Member] {
  if @plan is some(plan) { plan.members } else { [] }
}

pub fn Jacket.chosen(self) -> List<PieceId> {
  @members().filter(member => member.role is :chosen).map(member => member.id)
}

pub fn Jacket.disturbs(self, piece: Piece) -> Bool {
  @plan is some(plan) and plan.block.disturbs(piece)
}

pub fn Jacket.replan(edit self, take plan: Plan?) { @plan = plan }
