// Answers the requests that only read the quarry.
import unicode
import ./geometry
import ./pieces { Name, Piece }
import ./protocol { Query, Verb }
import ./quarry { Quarry }

pub fn run(quarry: Quarry, query: Query) -> Text {
  match query {
    :help => help()
    :bones => list_bones(quarry)
    :outline(bone) => list_outlines(quarry, bone)
  }
}

fn help() -> Text {
  rows: List<List<Text>> = Verb.all.map(verb => [verb.usage, verb.purpose])
  with_table("lengths are whole mm: x east, y north, depth below the datum", rows)
}

fn list_bones(quarry: Quarry) -> Text {
  rows = quarry.all_pieces().map(piece_row)
  with_table(rows.size.with_noun("piece", "pieces"), rows)
}

fn piece_row(piece: Piece) -> List<Text> { ["{piece.id}", "{piece.bounds}", "{piece.depths}"] }

fn list_outlines(quarry: Quarry, bone: Name) -> Text {
  rows: List<List<Text>> =
    quarry.pieces_of(bone).map(piece => ["{piece.id}", geometry.list_points(piece.outline)])
  with_table(rows.size.with_noun("piece", "pieces"), rows)
}

fn with_table(heading: Str, rows: [List<Text>]) -> Text {
  "{heading}\n{unicode.format_table(rows, [])}".trim_end()
}
