// Closes a jacket, once no other is in its way.
part of quarry

pub fn Quarry.close(edit self, name: Name) {
  var jacket = @jacket(name)
  if jacket.stage is :open
      and jacket.plan is some(plan)
      and not plan.block.is_drawn_around(@pieces_in(plan), @parameters) {
    fail Refusal(:state, "an earlier release drew {name}; ADD one of its pieces again to redraw it")
  }

  // A jacket that couldn't be closed anyway is refused for that reason.
  jacket.close(name, @parameters.limit, @warnings(name))
  if @delay(name) is some(delay) { fail Refusal(:conflict, "{name} {delay}") }

  @jackets.put(name, jacket)
}

// Says which closed jackets have to be lifted before this one can be closed, if any do.
pub fn Quarry.delay(self, name: Name) -> Text? {
  jacket = @jacket(name)
  if jacket.stage is not :open { return none }

  plan = try jacket.plan
  in_the_way = @closed_in_way_of(plan.block)
  if in_the_way.is_empty() { none } else { "waits for {in_the_way.join(", ")} to be lifted" }
}

// The jackets that are closed, still in the ground and clash with this block.
fn Quarry.closed_in_way_of(self, block: Block) -> List<Name> {
  @jackets_where(jacket => jacket.stands_in_way_of(block))
}

// The broken ends that a jacket's map warns of.
pub fn Quarry.warnings(self, name: Name) -> List<BareEnd> {
  jacket = @jacket(name)
  if jacket.stage is not :open { return jacket.warnings }

  plan = jacket.plan else return []
  held = Set.of(plan.members.map(member => member.id))
  bones = Set.of(plan.members.map(member => member.id.bone))
  bones.keys().flat_map(bone => bare_ends.of_bone(@pieces_of(bone), plan.block, held))
}
