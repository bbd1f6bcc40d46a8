// Opens jackets and chooses their pieces, and keeps each open jacket's plan up to date.
part of quarry

const max_jackets = 2_000

// ## Choosing

pub fn Quarry.open(edit self, name: Name) {
  if @has_jacket(name) { fail Refusal(:exists, "there's already a jacket {name}") }
  @check_room_for_jacket()
  @jackets.insert(name, Jacket())
}

pub fn Quarry.check_room_for_jacket(self) {
  if @jackets.size() >= max_jackets { fail Refusal(:full, "a quarry holds {max_jackets} jackets") }
}

pub fn Quarry.add(edit self, name: Name, ids: [PieceId]) {
  var chosen = Set.of(@jacket(name).chosen())
  for id in ids { chosen.extend(@expand(id)) }
  _ = @replan([Choice { jacket: name, pieces: chosen.keys() }])
}

// A dropped piece is pulled back in if the trench would still cut it.
pub fn Quarry.drop(edit self, name: Name, ids: [PieceId]) {
  var chosen = @jacket(name).chosen()
  for id in ids {
    dropped = @expand(id)
    count_before = chosen.size
    chosen.retain(piece => not dropped.has(piece))
    if chosen.size == count_before { fail Refusal(:state, "{id} wasn't chosen for {name}") }
  }

  _ = @replan([Choice { jacket: name, pieces: chosen }])
}

pub fn Quarry.discard(edit self, name: Name) {
  @jacket(name).check_open(name)
  @jackets.remove(name)
}

// A bone's name stands for all of its pieces.
fn Quarry.expand(self, id: PieceId) -> List<PieceId> {
  if id.number == 0 { @pieces_of(id.bone).map(piece => piece.id) } else { [@piece(id).id] }
}

// ## Settings

// Returns the jackets that the setting applies to, which are the open ones that aren't empty.
pub fn Quarry.set(edit self, parameter: Parameter, value: Int) -> List<Name> {
  choices = @choices_where(jacket => jacket.stage is :open and jacket.plan is not none)
  names = choices.map(choice => choice.jacket)
  if @parameters.get(parameter) == value { return names }

  // A jacket that's drawn afresh may pull in other pieces, so that's only done if trenches move.
  @parameters.set(parameter, value)
  match parameter {
    :margin | :trench | :undercut => _ = @replan(choices)
    :density | :plaster => for name in names { @reweigh(name) }
    :limit => {}
  }

  names
}

// A block that an earlier release drew differently keeps its weights until it's redrawn.
fn Quarry.reweigh(edit self, name: Name) {
  plan = @jacket(name).plan else return
  reweighed = plan.reweighed(@pieces_in(plan), @parameters) else return
  @set_plan(name, reweighed)
}

// ## Drawing

// The pieces that the mapper wants in a jacket.
data Choice { jacket: Name, pieces: List<PieceId> }

fn Quarry.choices_where(self, is_affected: fn(Jacket) -> Bool) -> List<Choice> {
  var choices = List<Choice>()
  for row in @jackets.all() {
    jacket = row.value()
    if is_affected(jacket) {
      choices.push(Choice { jacket: row.key(), pieces: jacket.chosen() })
    }
  }

  choices
}

// Draws each of these jackets afresh, and returns their names.
fn Quarry.replan(edit self, choices: [Choice]) -> List<Name> {
  if @draw_until_dispute(choices) is some(dispute) { fail dispute.refusal() }
  choices.map(choice => choice.jacket)
}

// Stops at the first jacket that needs another's piece. The change then has to be refused.
fn Quarry.draw_until_dispute(edit self, choices: [Choice]) -> Dispute? {
  if choices.is_empty() { return none }

  // All are emptied first, since a piece that one of them lets go may be pulled in by another.
  for choice in choices { @set_plan(choice.jacket, none) }

  ground = @pieces_in_ground()
  for choice in choices {
    if choice.pieces.is_empty() { continue }

    plan = plans.grow(choice.pieces.map(id => @piece(id)), ground, @parameters)
    for member in plan.members {
      holder = @holder(member.id) else continue
      return Dispute { member, claimant: choice.jacket, holder }
    }

    @set_plan(choice.jacket, plan)
  }

  none
}

fn Quarry.set_plan(edit self, name: Name, take plan: Plan?) {
  var jacket = @jacket(name)
  jacket.replan(name, plan)
  @jackets.put(name, jacket)
}

// A piece that one jacket needs and another holds. The jackets are given as a refusal names them.
data Dispute { member: Member, claimant: Text, holder: Text }

fn Dispute.refusal(self) -> Refusal {
  match @member.role {
    :chosen => Refusal(:conflict, "{@member.id} can't be in both {@claimant} and {@holder}")
    :pulled => refusal.trench_would_cut(@claimant, @member.id, @holder)
  }
}
