// The saved quarry, and how to look things up in it. The parts in quarry/ make the changes. A
// change edits a draft, which is discarded if it's refused, so a method needn't undo its edits.
import server/saved_state
import server/store
import ./bare_ends { BareEnd }
import ./blocks { Block }
import ./jackets { Jacket }
import ./lines { Line }
import ./outlines { Outline }
import ./parameters { Parameter, Parameters }
import ./pieces { Depths, Name, Piece, PieceId, PieceKey }
import ./plans { Member, Plan }
import ./refusal { Refusal }
import ./splits

part quarry/store_rules, quarry/mapping, quarry/planning, quarry/splitting, quarry/closing
part quarry/lifting

data JacketIndexes { piece: store.Index<PieceKey> }

JacketIndexes is store.Indexes<Name, Jacket> {
  // The store refuses any change that leaves a piece in two jackets.
  fn add_keys(edit self, _name: Name, jacket: Jacket) {
    for member in jacket.members() { @piece.add_unique(member.id.key()) }
  }
}

pub type Quarry {
  pub readonly parameters: Parameters = Parameters {},
  pieces: store.Table<PieceKey, Piece> = store.Table(),
  jackets: store.Table<Name, Jacket, store.InMemory, JacketIndexes> = store.Table(),
}

pub Quarry is store.Tables

pub const database = saved_state.Database<Quarry>.new()

pub fn Quarry.new() -> Quarry { Quarry {} }

// ## Pieces

pub fn Quarry.all_pieces(self) -> List<Piece> { @pieces.all().values() }

pub fn Quarry.piece_count(self) -> Int { @pieces.size() }

pub fn Quarry.pieces_in_ground(self) -> List<Piece> {
  var lifted = Set<PieceId>()
  for jacket in @jackets.all().values() {
    if jacket.stage is :lifted(_) { lifted.extend(jacket.members().map(member => member.id)) }
  }

  var pieces = @all_pieces()
  pieces.retain(piece => not lifted.has(piece.id))
  pieces
}

pub fn Quarry.pieces_of(self, bone: Name) -> List<Piece> {
  found = @pieces.all().under(bone).values()
  if found.is_empty() { fail Refusal(:missing, "{bone} isn't mapped") }
  found
}

pub fn Quarry.piece(self, id: PieceId) -> Piece {
  @pieces.get(id.key()) else {
    others = @pieces_of(id.bone).map(piece => "{piece.id}").join(", ")
    fail Refusal(:missing, "{id} isn't a piece; that bone is {others}")
  }
}

// ## Jackets

pub fn Quarry.jacket_names(self) -> List<Name> { @jackets.all().keys() }

pub fn Quarry.has_jacket(self, name: Name) -> Bool { @jackets.has(name) }

pub fn Quarry.jackets_where(self, is_wanted: fn(Jacket) -> Bool) -> List<Name> {
  var names = List<Name>()
  for row in @jackets.all() {
    if is_wanted(row.value()) { names.push(row.key()) }
  }

  names
}

pub fn Quarry.jacket(self, name: Name) -> Jacket {
  @jackets.get(name) else fail Refusal(:missing, "there's no jacket {name}")
}

pub fn Quarry.pieces_in(self, plan: Plan) -> List<Piece> {
  plan.members.map(member => @piece(member.id))
}

// The jacket that a piece is in.
pub fn Quarry.holder(self, id: PieceId) -> Name? {
  @jackets.all_with_key(it => it.piece, id.key()).keys().first()
}
