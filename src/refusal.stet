// Why a request was refused.
import ./pieces { PieceId }

pub type Code =
  | unknown   // There's no such command.
  | bad       // An argument is missing, malformed or out of range.
  | missing   // There's no such bone, piece or jacket.
  | exists    // The name is in use.
  | conflict  // Two jackets would need the same piece, or a trench would cut a block or a bone.
  | heavy     // The jacket is over the lifting limit.
  | frozen    // It would change a jacket that has been closed.
  | state     // The command doesn't apply to the jacket as it is now.
  | down      // The server couldn't do it just now.
  | unsure    // The disk failed, and the change may or may not have been saved.
  | full      // A quota has been reached.

pub data Refusal { code: Code, reason: Text }

pub fn Refusal.new(code: Code, reason: Str) -> Refusal { Refusal { code, reason } }

pub fn Refusal.reply(self) -> Text { "ERR {@code.name} {@reason}" }

pub fn busy() -> Refusal { Refusal(:down, "the server is busy or stopping") }

// `digger` is the jacket whose trench it is, and `holder` is the one that the piece is in, if any.
pub fn trench_would_cut(digger: Str, piece: PieceId, holder: Str?) -> Refusal {
  needed = if holder is some(jacket) { ", which {jacket} needs" } else { "" }
  Refusal(:conflict, "the trench of {digger} would cut {piece}{needed}")
}
