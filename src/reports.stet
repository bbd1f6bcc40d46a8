// Answers the requests that only read the quarry.
import unicode
import ./geometry
import ./jackets { Jacket }
import ./lab_map
import ./parameters { Parameter }
import ./pieces { Name, Piece, PieceId }
import ./plans { Plan }
import ./protocol { Query, Verb }
import ./quarry { Quarry }
import ./seams { Seam }

pub fn run(quarry: Quarry, query: Query) -> Text {
  match query {
    :help => help()
    :settings => list_settings(quarry)
    :bones => list_bones(quarry)
    :outline(bone) => list_outlines(quarry, bone)
    :jackets => list_jackets(quarry)
    :show(jacket) => show(quarry, jacket)
    :map(jacket) => map(quarry, jacket)
    :seam(jacket, line) => list_seams([seams.try_line(quarry, jacket, line)])
  }
}

pub fn search(quarry: Quarry, jacket: Name) -> Text { list_seams(seams.find_best(quarry, jacket)) }

fn help() -> Text {
  rows: List<List<Text>> = Verb.all.map(verb => [verb.usage, verb.purpose])
  with_table("lengths are whole mm: x east, y north, depth below the datum", rows)
}

fn list_settings(quarry: Quarry) -> Text {
  rows: List<List<Text>> = Parameter.all.map(parameter => [
    parameter.name,
    "{quarry.parameters.get(parameter)}",
    parameter.meaning,
  ])
  with_table("settings", rows)
}

fn list_bones(quarry: Quarry) -> Text {
  rows = quarry.all_pieces().map(piece => piece_row(quarry, piece))
  with_table(rows.size.with_noun("piece", "pieces"), rows)
}

fn piece_row(quarry: Quarry, piece: Piece) -> List<Text> {
  var row: List<Text> = ["{piece.id}", "{piece.bounds}", "{piece.depths}"]
  if quarry.holder(piece.id) is some(jacket) { row.push("in {jacket}") }
  row
}

pub fn list_outlines(quarry: Quarry, bone: Name) -> Text {
  rows: List<List<Text>> =
    quarry.pieces_of(bone).map(piece => ["{piece.id}", geometry.list_points(piece.outline)])
  with_table(rows.size.with_noun("piece", "pieces"), rows)
}

fn list_jackets(quarry: Quarry) -> Text {
  rows: List<List<Text>> = quarry.jacket_names().map(name => [summary(quarry, name)])
  with_table(rows.size.with_noun("jacket", "jackets"), rows)
}

fn limit_for(quarry: Quarry, jacket: Jacket) -> Int {
  match jacket.stage {
    :open => quarry.parameters.limit
    :closed(limit) | :lifted(limit) => limit
  }
}

pub fn summary(quarry: Quarry, name: Name) -> Text {
  jacket = quarry.jacket(name)
  plan = jacket.plan else return "{name} open, empty"
  kilograms = plan.block.kilograms
  limit = limit_for(quarry, jacket)
  verdict = if kilograms > limit { "{kilograms - limit} kg over" } else { "within" }
  count = plan.members.size.with_noun("piece", "pieces")
  "{name} {jacket.stage.word()}, {count}, {kilograms} kg, {verdict} the {limit} kg limit"
}

pub fn show(quarry: Quarry, name: Name) -> Text {
  heading = summary(quarry, name)
  jacket = quarry.jacket(name)
  plan = jacket.plan else return heading
  block = plan.block
  extent = "block {geometry.bounds_of(block.corners)} {block.depths}"
  rows = growth_rows(plan, limit_for(quarry, jacket))
  var report = with_table("{heading}\n{extent}, trench down to {block.trench.floor}", rows)
  if quarry.delay(name) is some(delay) { report.add("\n{delay}") }
  report
}

// What each piece added to the block, and the weight so far.
fn growth_rows(plan: Plan, limit: Int) -> List<List<Text>> {
  var rows = List<List<Text>>(), total = 0
  for member in plan.members {
    added = member.added_kilograms
    sign = if added >= 0 { "+" } else { "" }
    var row: List<Text> = [
      "{member.id}",
      member.role.name,
      "{sign}{added} kg",
      "= {total + added} kg",
    ]
    if total <= limit < total + added { row.push("<- passes the limit") }
    rows.push(row)
    total += added
  }

  rows
}

pub fn map(quarry: Quarry, name: Name) -> Text {
  jacket = quarry.jacket(name)
  plan = jacket.plan else return summary(quarry, name)
  warnings = Set.of(quarry.warnings(name))
  "{summary(quarry, name)}\n{lab_map.draw(plan.block, quarry.pieces_in(plan), warnings)}"
}

fn list_seams(found: [Seam]) -> Text {
  var reply = found.size.with_noun("seam", "seams")
  for seam in found {
    weights = "{seam.left} kg + {seam.right} kg"
    reply.add("\n{seam.line.from} {seam.line.to}  {weights}  breaks {list_broken(seam.broken)}")
  }

  reply
}

pub fn list_broken(ids: [PieceId]) -> Text {
  if ids.is_empty() { "no bone" } else { ids.map(id => "{id}").join(", ") }
}

fn with_table(heading: Str, rows: [List<Text>]) -> Text {
  "{heading}\n{unicode.format_table(rows, [])}".trim_end()
}
