// The saved quarry, and the rules that every change to it has to follow. A change edits a draft,
// which is discarded if it's refused, so a method needn't undo its earlier edits.
import server/saved_state
import server/store
import ./outlines { Outline }
import ./pieces { Depths, Name, Piece, PieceId, PieceKey }
import ./refusal { Refusal }

const max_pieces = 10_000

pub type Quarry { pieces: store.Table<PieceKey, Piece> = store.Table() }

pub Quarry is store.Tables

pub const database = saved_state.Database<Quarry>.new()

pub fn Quarry.new() -> Quarry { Quarry {} }

pub Quarry is saved_state.Stored {
  fn rules(_before: Quarry, _after: Quarry, edit _tx: saved_state.Tx) {}
}

// ## Bones

pub fn Quarry.all_pieces(self) -> List<Piece> { @pieces.all().values() }

pub fn Quarry.pieces_of(self, bone: Name) -> List<Piece> {
  found = @pieces.all().under(bone).values()
  if found.is_empty() { fail Refusal(:missing, "{bone} isn't mapped") }
  found
}

pub fn Quarry.map_bone(edit self, bone: Name, depths: Depths, outline: Outline) {
  if @pieces.count_under(bone) > 0 { fail Refusal(:exists, "{bone} is already mapped") }
  @insert_piece(Piece(PieceId { bone }, outline, depths))
}

fn Quarry.insert_piece(edit self, piece: Piece) {
  if @pieces.size() >= max_pieces { fail Refusal(:full, "a quarry holds {max_pieces} pieces") }
  @pieces.insert(piece.id.key(), piece)
}
