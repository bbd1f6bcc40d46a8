// The saved quarry, and the rules that every change to it has to follow. A change edits a draft,
// which is discarded if it's refused, so a method needn't undo its earlier edits.
import server/saved_state
import server/store
import ./bare_ends { BareEnd }
import ./blocks { Block }
import ./forecasts { Surroundings }
import ./jackets { Jacket }
import ./outlines { Outline }
import ./parameters { Parameter, Parameters }
import ./pieces { Depths, Name, Piece, PieceId, PieceKey }
import ./plans { Plan }
import ./refusal { Refusal }
import ./splits { Line }

part quarry/store_rules

const max_pieces = 10_000
const max_pieces_per_bone = 64
const max_jackets = 2_000

data JacketIndexes { piece: store.Index<PieceKey> }

JacketIndexes is store.Indexes<Name, Jacket> {
  // The store refuses any change that leaves a piece in two jackets.
  fn add_keys(edit self, _name: Name, jacket: Jacket) {
    for member in jacket.members() { @piece.add_unique(member.id.key()) }
  }
}

pub type Quarry {
  pub readonly parameters: Parameters = Parameters {},
  pieces: store.Table<PieceKey, Piece> = store.Table(),
  jackets: store.Table<Name, Jacket, store.InMemory, JacketIndexes> = store.Table(),
}

pub Quarry is store.Tables

pub const database = saved_state.Database<Quarry>.new()

pub fn Quarry.new() -> Quarry { Quarry {} }

// ## Bones

pub fn Quarry.all_pieces(self) -> List<Piece> { @pieces.all().values() }

pub fn Quarry.piece_count(self) -> Int { @pieces.size() }

fn Quarry.pieces_in_ground(self) -> List<Piece> {
  var lifted = Set<PieceId>()
  for jacket in @jackets.all().values() {
    if jacket.stage is :lifted(_) { lifted.extend(jacket.members().map(member => member.id)) }
  }

  var pieces = @all_pieces()
  pieces.retain(piece => not lifted.has(piece.id))
  pieces
}

pub fn Quarry.pieces_of(self, bone: Name) -> List<Piece> {
  found = @pieces.all().under(bone).values()
  if found.is_empty() { fail Refusal(:missing, "{bone} isn't mapped") }
  found
}

pub fn Quarry.piece(self, id: PieceId) -> Piece {
  @pieces.get(id.key()) else {
    others = @pieces_of(id.bone).map(piece => "{piece.id}").join(", ")
    fail Refusal(:missing, "{id} isn't a piece; that bone is {others}")
  }
}

// A bone's name stands for all of its pieces.
fn Quarry.expand(self, id: PieceId) -> List<PieceId> {
  if id.number == 0 { @pieces_of(id.bone).map(piece => piece.id) } else { [@piece(id).id] }
}

// Returns the jackets that were redrawn.
pub fn Quarry.map_bone(edit self, bone: Name, depths: Depths, outline: Outline) -> List<Name> {
  if @pieces.count_under(bone) > 0 { fail Refusal(:exists, "{bone} is already mapped") }
  piece = Piece(PieceId { bone }, outline, depths)
  @insert_piece(piece)
  @replan(@choices_where(jacket => jacket.disturbs(piece)))
}

// Returns the jackets that were redrawn. If the piece was chosen for one, both of its parts are.
pub fn Quarry.declare_break(edit self, id: PieceId, line: Line) -> List<Name> {
  piece = @piece(id)
  if @holder(id) is some(name) { @jacket(name).check_open(name) }

  (left, right) = @break_piece(piece, line)
  var choices =
    @choices_where(jacket => jacket.holds(id) or jacket.disturbs(left) or jacket.disturbs(right))
  for edit choice in choices {
    at = choice.pieces.find(id) else continue
    choice.pieces[at] = left.id
    choice.pieces.insert(at + 1, right.id)
  }

  @replan(choices)
}

// Replaces a piece with its left and right parts, and returns them. It redraws no jacket.
fn Quarry.break_piece(edit self, piece: Piece, line: Line) -> (Piece, Piece) {
  siblings = @pieces_of(piece.id.bone)
  if siblings.size >= max_pieces_per_bone {
    fail Refusal(:full, "a bone has at most {max_pieces_per_bone} pieces")
  }

  (left, right) = line.cut(piece, siblings[siblings.size - 1].id.number + 1)
  @pieces.remove(piece.id.key())
  @insert_piece(left)
  @insert_piece(right)
  (left, right)
}

// Whether the quotas allow each of these pieces to be broken once.
pub fn Quarry.has_room_to_break(self, ids: [PieceId]) -> Bool {
  var added = Map<Name, Int>()
  for id in ids { added.increment(id.bone) }
  @pieces.size() + ids.size <= max_pieces
    and added.all((bone, count) => @pieces.count_under(bone) + count <= max_pieces_per_bone)
}

// Returns the jackets that were redrawn.
pub fn Quarry.erase_bone(edit self, bone: Name) -> List<Name> {
  for piece in @pieces_of(bone) { @pieces.remove(piece.id.key()) }

  var choices = @choices_where(jacket => jacket.members().any(member => member.id.bone == bone))
  for edit choice in choices { choice.pieces.retain(id => id.bone != bone) }
  @replan(choices)
}

fn Quarry.insert_piece(edit self, piece: Piece) {
  if @pieces.size() >= max_pieces { fail Refusal(:full, "a quarry holds {max_pieces} pieces") }
  for row in @jackets.all() {
    jacket = row.value()
    if jacket.stage is :closed(_) and jacket.disturbs(piece) {
      fail Refusal(:frozen, "{piece.id} would be within the trench of {row.key()}, which is closed")
    }
  }

  @pieces.insert(piece.id.key(), piece)
}

// ## Jackets

pub fn Quarry.jacket_names(self) -> List<Name> { @jackets.all().keys() }

pub fn Quarry.unused_jacket_name(self) -> Name {
  var number = 0
  while @jackets.has(Name("{number}")) { number += 1 }
  Name("{number}")
}

// How many pieces the largest open jacket holds.
pub fn Quarry.largest_open_size(self) -> Int {
  var most = 0
  for row in @jackets.all() {
    if row.value().stage is :open { most = max(most, row.value().members().size) }
  }

  most
}

pub fn Quarry.jacket(self, name: Name) -> Jacket {
  @jackets.get(name) else fail Refusal(:missing, "there's no jacket {name}")
}

pub fn Quarry.pieces_in(self, plan: Plan) -> List<Piece> {
  plan.members.map(member => @piece(member.id))
}

// The jacket that a piece is in.
pub fn Quarry.holder(self, id: PieceId) -> Name? {
  @jackets.all_with_key(it => it.piece, id.key()).keys().first()
}

// Says which closed jackets have to be lifted before this one can be closed, if any do.
pub fn Quarry.delay(self, name: Name) -> Text? {
  jacket = @jacket(name)
  var in_the_way = List<Name>()
  for row in @jackets.all() {
    if row.value().holds_up(jacket) { in_the_way.push(row.key()) }
  }

  if in_the_way.is_empty() { none } else { "waits for {in_the_way.join(", ")} to be lifted" }
}

// The broken ends that a jacket's map warns of.
pub fn Quarry.warnings(self, name: Name) -> List<BareEnd> {
  jacket = @jacket(name)
  if jacket.stage is not :open { return jacket.warnings }

  plan = jacket.plan else return []
  held = Set.of(plan.members.map(member => member.id))
  bones = Set.of(plan.members.map(member => member.id.bone))
  bones.keys().flat_map(bone => bare_ends.of_bone(@pieces_of(bone), plan.block, held))
}

pub fn Quarry.open(edit self, name: Name) {
  if @jackets.has(name) { fail Refusal(:exists, "there's already a jacket {name}") }
  @check_room_for_jacket()
  @jackets.insert(name, Jacket())
}

pub fn Quarry.check_room_for_jacket(self) {
  if @jackets.size() >= max_jackets { fail Refusal(:full, "a quarry holds {max_jackets} jackets") }
}

pub fn Quarry.add(edit self, name: Name, ids: [PieceId]) {
  var chosen = Set.of(@jacket(name).chosen())
  for id in ids { chosen.extend(@expand(id)) }
  _ = @replan([Choice { jacket: name, pieces: chosen.keys() }])
}

// A dropped piece is pulled back in if the trench would still cut it.
pub fn Quarry.drop(edit self, name: Name, ids: [PieceId]) {
  var chosen = @jacket(name).chosen()
  for id in ids {
    dropped = @expand(id)
    count_before = chosen.size
    chosen.retain(piece => not dropped.has(piece))
    if chosen.size == count_before { fail Refusal(:state, "{id} wasn't chosen for {name}") }
  }

  _ = @replan([Choice { jacket: name, pieces: chosen }])
}

pub fn Quarry.discard(edit self, name: Name) {
  @jacket(name).check_open(name)
  @jackets.remove(name)
}

pub fn Quarry.close(edit self, name: Name) {
  var jacket = @jacket(name)
  if jacket.stage is :open
      and jacket.plan is some(plan)
      and not plan.block.is_drawn_around(@pieces_in(plan), @parameters) {
    fail Refusal(:state, "an earlier release drew {name}; ADD one of its pieces again to redraw it")
  }

  // A jacket that couldn't be closed anyway is refused for that reason.
  jacket.close(name, @parameters.limit, @warnings(name))
  if @delay(name) is some(delay) { fail Refusal(:conflict, "{name} {delay}") }

  @jackets.put(name, jacket)
}

pub fn Quarry.lift(edit self, name: Name) {
  var jacket = @jacket(name)
  jacket.lift(name)
  @jackets.put(name, jacket)
}

// Since the jacket was lifted, the dig may have gone on as if it weren't there.
pub fn Quarry.unlift(edit self, name: Name) {
  var jacket = @jacket(name)
  jacket.unlift(name)
  plan = jacket.plan else panic("a closed jacket isn't empty")

  // The mapper can't plan a way around a closed jacket, so that refusal comes first.
  @check_no_clash(name, plan.block)
  @check_out_of_trenches(name, @pieces_in(plan))
  @check_trench_is_clear(name, plan.block)
  @jackets.put(name, jacket)
}

// `name` is still lifted, here and below, so its own block and pieces aren't in the way.
fn Quarry.check_no_clash(self, name: Name, block: Block) {
  var clashing = List<Name>()
  for row in @jackets.all() {
    if row.value().stands_in_way_of(block) { clashing.push(row.key()) }
  }

  if not clashing.is_empty() {
    fail Refusal(:conflict, "{name} would clash with closed {clashing.join(", ")}")
  }
}

fn Quarry.check_out_of_trenches(self, name: Name, pieces: [Piece]) {
  for row in @jackets.all() {
    other = row.value()
    piece = pieces.first_where(piece => other.disturbs(piece)) else continue
    fail Refusal(:conflict, "the trench of {row.key()} would cut {piece.id}, which {name} needs")
  }
}

fn Quarry.check_trench_is_clear(self, name: Name, block: Block) {
  ground = @pieces_in_ground()
  piece = ground.first_where(piece => block.disturbs(piece)) else return
  needed = if @holder(piece.id) is some(holder) { ", which {holder} needs" } else { "" }
  fail Refusal(:conflict, "the trench of {name} would cut {piece.id}{needed}")
}

// ## Splitting

// The pieces that a split broke, by their old names, and the other jackets that it redrew.
pub data Split { broken: List<PieceId>, redrawn: List<Name> }

pub fn Quarry.plan_to_split(self, name: Name) -> Plan {
  jacket = @jacket(name)
  jacket.check_open(name)
  jacket.plan else fail Refusal(:state, "{name} is empty")
}

pub fn Quarry.surroundings_of(self, name: Name) -> Surroundings {
  var ground = @pieces_in_ground()
  ground.retain(piece => @holder(piece.id) != name)
  free = Set.of(ground.map(piece => piece.id).filter(id => @holder(id) is none))
  Surroundings(@plan_to_split(name).block, ground, free)
}

// What's on the right of the line goes into a new jacket.
pub fn Quarry.split(edit self, name: Name, line: Line, new: Name) -> Split {
  pieces = @pieces_in(@plan_to_split(name))
  @open(new)
  @set_plan(name, none)
  division = splits.divide(pieces, line, piece => @break_piece(piece, line))

  halves = [
    Choice { jacket: name, pieces: division.pieces_on(:left).map(piece => piece.id) },
    Choice { jacket: new, pieces: division.pieces_on(:right).map(piece => piece.id) },
  ]
  new_parts = division.parts.filter(part => part.piece.id != part.origin)
  others = @choices_where(jacket => new_parts.any(part => jacket.disturbs(part.piece)))

  _ = @replan(halves[..] + others, new) catch conflict {
    spoiler = division.spoiler(@parameters.margin) else fail conflict
    fail Refusal(:conflict, "{spoiler} would lose its margin at that line")
  }

  Split { broken: division.broken, redrawn: others.map(choice => choice.jacket) }
}

// ## Planning

// Returns the jackets that the setting applies to, which are the open ones that aren't empty.
pub fn Quarry.set(edit self, parameter: Parameter, value: Int) -> List<Name> {
  choices = @choices_where(jacket => jacket.stage is :open and jacket.plan is not none)
  names = choices.map(choice => choice.jacket)
  if @parameters.get(parameter) == value { return names }

  // A jacket that's drawn afresh may pull in other pieces, so that's only done if trenches move.
  @parameters.set(parameter, value)
  match parameter {
    :margin | :trench | :undercut => _ = @replan(choices)
    :density | :plaster => for name in names { @reweigh(name) }
    :limit => {}
  }

  names
}

// A block that an earlier release drew differently keeps its weights until it's redrawn.
fn Quarry.reweigh(edit self, name: Name) {
  plan = @jacket(name).plan else return
  reweighed = plan.reweighed(@pieces_in(plan), @parameters) else return
  @set_plan(name, reweighed)
}

// The pieces that the mapper wants in a jacket.
data Choice { jacket: Name, pieces: List<PieceId> }

fn Quarry.choices_where(self, is_affected: fn(Jacket) -> Bool) -> List<Choice> {
  var choices = List<Choice>()
  for row in @jackets.all() {
    jacket = row.value()
    if is_affected(jacket) {
      choices.push(Choice { jacket: row.key(), pieces: jacket.chosen() })
    }
  }

  choices
}

// Draws each of these jackets afresh, and returns their names. `new` is one that this change has
// opened. A refusal doesn't use its name, since it then won't exist.
fn Quarry.replan(edit self, choices: [Choice], new: Name? = none) -> List<Name> {
  if choices.is_empty() { return [] }

  // All are emptied first, since a piece that one of them lets go may be pulled in by another.
  for choice in choices { @set_plan(choice.jacket, none) }

  ground = @pieces_in_ground()
  for choice in choices {
    if choice.pieces.is_empty() { continue }
    plan = plans.grow(choice.pieces.map(id => @piece(id)), ground, @parameters)
    @check_unclaimed(choice.jacket, plan, new)
    @set_plan(choice.jacket, plan)
  }

  choices.map(choice => choice.jacket)
}

fn Quarry.check_unclaimed(self, name: Name, plan: Plan, new: Name?) {
  for member in plan.members {
    holder = @holder(member.id) else continue
    (own, other) = (title(name, new), title(holder, new))
    fail Refusal(:conflict, match member.role {
      :chosen => "{member.id} can't be in both {own} and {other}"
      :pulled => "the trench of {own} would cut {member.id}, which {other} needs"
    })
  }
}

fn title(name: Name, new: Name?) -> Text {
  if new == name { "the new jacket" } else { name }
}

fn Quarry.set_plan(edit self, name: Name, take plan: Plan?) {
  var jacket = @jacket(name)
  jacket.replan(name, plan)
  @jackets.put(name, jacket)
}
