// What a surveyor would check about one command, from its reply and the quarry before and after it.
import ../blocks { Block }
import ../helpers { ask, give, points, row_for }
import ../jackets { Jacket }
import ../parameters { Parameter, Parameters }
import ../pieces { Name, Piece }
import ../quarry { Quarry }
import ../reports
import ./inspections { cuts_with_closed }
import ./tape {
  distance_right_of, distance_to_outline, is_near_trench, rounding, spot, spots_along,
}

// These inspections run whether the command was accepted or refused.
pub fn inspect_any_reply(before: Quarry, after: Quarry, order: Str, reply: Str) {
  expect not reply.contains("earlier release")
  match order.cut(' ') {
    ("SET", _) => inspect_setting(before, after, order, reply)
    ("SPLIT", _) => inspect_forecast(copy before, order, reply)
    ("UNLIFT", some(name)) => inspect_unlift(before, Name(name), reply)
    else => {}
  }
}

// These run only if it was accepted.
pub fn inspect_accepted(before: Quarry, after: Quarry, order: Str, reply: Str) {
  match order.cut(' ') {
    ("LIFT", some(name)) => inspect_lift(before, copy after, name)
    ("SPLIT", _) => inspect_split(before, after, order, reply)
    else => {}
  }
}

// All the bone that was in a jacket is on its own side of the line in one of the two, and the only
// pieces that are gone are the ones that the line crossed and the reply names.
fn inspect_split(before: Quarry, after: Quarry, order: Str, reply: Str) {
  [_, name, from, to, new] = order.words().list()[..] else panic("the split was accepted")
  [a, b] = points("{from} {to}").map(spot)[..] else panic("a line has two points")
  divided = before.jacket(name).members().map(member => before.piece(member.id))
  [left, right] = [name, new].map(
    half => after.jacket(half).chosen().map(id => after.piece(id))
  )[..] else panic("there are two halves")

  expect left.all(piece => piece.outline.all(at => distance_right_of(spot(at), a, b) < 1.0))
  expect right.all(piece => piece.outline.all(at => distance_right_of(spot(at), a, b) > -1.0))

  (earlier, later, halves) = (before.all_pieces(), after.all_pieces(), left + right)
  gone = divided.filter(piece => not later.has(piece))
  expect earlier.all(piece => later.has(piece) or gone.has(piece))
  expect later.all(piece => earlier.has(piece) or halves.has(piece))
  expect halves.size == divided.size + gone.size

  named = if gone.is_empty() { "no bone" } else { gone.map(piece => "{piece.id}").join(", ") }
  expect reply.starts_with("OK split {name}, breaking {named}\n")

  for piece in divided {
    parts = halves.filter(part => part.id.bone == piece.id.bone)
    for at in spots_along(piece.outline) {
      expect parts.any(part => distance_to_outline(at, part.outline) < rounding)
    }
  }
}

// SEAMS foretells a split's weights and breaks, or its refusal.
fn inspect_forecast(take before: Quarry, order: Str, reply: Str) {
  if reply.starts_with("ERR exists") { return }

  [_, name, from, to, _] = order.words().list()[..] else panic("a split has four arguments")
  expect ask(edit before, "SEAMS {name} {from} {to}")
    == if reply.starts_with("ERR") { reply } else { "OK 1 seam\n{row_for("{from} {to}", reply)}" }
}

// A lifted jacket's UNLIFT is only refused for something that's in the ground, and really in the
// way.
fn inspect_unlift(quarry: Quarry, name: Name, reply: Str) {
  if not quarry.has_jacket(name) or quarry.jacket(name).stage is not :lifted(_) { return }

  cuts = cuts_with_closed(quarry, name)
  if reply.strip_prefix("ERR conflict {name} would clash with closed ") is some(listed) {
    for named in listed.split_text(", ") {
      expect cuts.any(((other, cut)) => other == named and cut > 0.01)
    }

    return
  }

  expect cuts.all(((_, cut)) => cut < 3.0)
  if reply.starts_with("OK") { return }

  [_, _, _, _, _, digger, _, _, named, ..] =
    reply.words().list()[..] else panic("a trench is named")
  piece = quarry.all_pieces().first_where(piece => "{piece.id}" == named.trim_suffix(","))
    else panic("a piece is named")
  block = quarry.jacket(Name(digger)).plan?.block else panic("that jacket has a trench")
  expect is_near_trench(piece, block)

  // One of the two is this jacket's, and the other hasn't been lifted.
  expect (digger == name) != (quarry.holder(piece.id) == name)
  other = if digger == name { quarry.holder(piece.id) } else { Name(digger) }
  expect other is not some(jacket) or quarry.jacket(jacket).stage is not :lifted(_)
}

// Everything that's saved, and so all that a later command's answer could depend on.
pub fn saved_parts(quarry: Quarry) -> (Parameters, List<Piece>, List<(Name, Jacket)>) {
  jackets = quarry.jacket_names().map(name => (name, quarry.jacket(name)))
  (quarry.parameters, quarry.all_pieces(), jackets)
}

// A LIFT can be taken back at once, and then leaves no trace.
fn inspect_lift(before: Quarry, take after: Quarry, name: Str) {
  give(edit after, ["UNLIFT {name}"])
  expect saved_parts(after) == saved_parts(before)
}

// A setting that moves no trench is always accepted, and changes nothing in a jacket but weights.
fn inspect_setting(before: Quarry, after: Quarry, order: Str, reply: Str) {
  [_, word, value] = order.words().list()[..] else panic("a setting has a name and a value")
  parameter = Parameter.from_name(word) else panic("there's such a setting")
  is_same = value.to_int() == before.parameters.get(parameter)
  if parameter is :margin | :trench | :undercut and not is_same { return }

  var expected: Text = "OK {word} {value}"
  for name in before.jacket_names() {
    (was, now) = (before.jacket(name), after.jacket(name))
    if is_same or parameter is :limit { expect now == was }
    expect now.members().map(member => (member.id, member.role))
      == was.members().map(member => (member.id, member.role))

    (some(earlier), some(later)) = (was.plan?.block, now.plan?.block) else continue
    expect Block { ..later, kilograms: earlier.kilograms } == earlier
    if was.stage is :open { expected.add("\nredrew {reports.summary(after, name)}") }
  }

  expect reply == expected
}
