// A bone as it lies in the ground. It's one piece until the mapper declares a break in it.
import bytes { Bytes }
import json { Json }
import ./geometry { Point }

pub const max_coordinate = 1_000_000
pub const max_corners = 64

// The name of a bone or a jacket.
pub type Name = Text where is_name(it)

fn is_name(text: Str) -> Bool {
  1 <= text.size <= 32 and text.bytes.all(c => c is 'a'..='z' | '0'..='9' | '-' | '_' | '.')
}

// A whole bone has the number 0, and the pieces of a broken one count from 1.
pub data PieceId { bone: Name, number: Int = 0 }

// In the store, a bone's pieces are next to each other.
pub type PieceKey = (Name, Int)

pub fn PieceId.key(self) -> PieceKey { (@bone, @number) }

pub PieceId is Json, Bytes

pub PieceId is Shown {
  fn text(self) -> Text {
    if @number == 0 { "{@bone}" } else { "{@bone}/{@number}" }
  }
}

// Millimeters below the quarry's datum, so the top is the smaller number.
pub data Depths { top: Int, bottom: Int } where top < bottom

pub type Outline = List<Point> where it.size >= 3

pub data Piece { id: PieceId, outline: Outline, depths: Depths }
