// Parses a line into a request. README.md lists the commands.
import ./geometry { Point }
import ./lines { Line }
import ./outlines { Outline }
import ./parameters { Parameter }
import ./pieces { Depths, Name, PieceId }
import ./refusal { Refusal }

// A kilometer each way, which keeps the geometry's products within an Int.
const max_coordinate = 1_000_000
const max_corners = 64

// A search only reads, as a query does, but it has a time limit.
pub type Request = query(Query) | search(jacket: Name) | command(Command)

pub type Query =
  | help
  | bones
  | outline(bone: Name)
  | settings
  | jackets
  | show(jacket: Name)
  | map(jacket: Name)
  | seam(jacket: Name, line: Line)

pub type Command =
  | map_bone(bone: Name, depths: Depths, outline: Outline)
  | declare_break(piece: PieceId, line: Line)
  | erase(bone: Name)
  | open(jacket: Name)
  | add(jacket: Name, pieces: List<PieceId>)
  | drop(jacket: Name, pieces: List<PieceId>)
  | split(jacket: Name, line: Line, new: Name)
  | discard(jacket: Name)
  | close(jacket: Name)
  | lift(jacket: Name)
  | unlift(jacket: Name)
  | set(parameter: Parameter, value: Int)

pub table Verb | usage: Str                             | purpose: Str {
  bone         | "BONE name top bottom x,y x,y x,y ..." | "map a bone"
  break        | "BREAK piece x,y x,y"                  | "declare a break along that line"
  erase        | "ERASE bone"                           | "take a bone off the map"
  bones        | "BONES"                                | "list every piece"
  outline      | "OUTLINE bone"                         | "print the corners of a bone's pieces"
  open         | "OPEN jacket"                          | "start an empty jacket"
  add          | "ADD jacket piece ..."                 | "choose bones or pieces for a jacket"
  drop         | "DROP jacket piece ..."                | "take back that choice"
  seams        | "SEAMS jacket [x,y x,y]"               | "list the best lines to split it, or try one"
  split        | "SPLIT jacket x,y x,y new"             | "move what's right of that line to a new jacket"
  discard      | "DISCARD jacket"                       | "give up an open jacket"
  show         | "SHOW jacket"                          | "print its weight, and what made it grow"
  jackets      | "JACKETS"                              | "list every jacket"
  close        | "CLOSE jacket"                         | "freeze it, and print its map"
  map          | "MAP jacket"                           | "print its map"
  lift         | "LIFT jacket"                          | "record that it has left the ground"
  unlift       | "UNLIFT jacket"                        | "take back a LIFT that was a mistake"
  set          | "SET setting value"                    | "change a setting for open and later jackets"
  settings     | "SETTINGS"                             | "list the margin, the lifting limit and others"
  help         | "HELP"                                 | "print this list"
}

pub fn parse(line: Str) -> Request {
  lowered = line.lower_ascii()
  words = lowered.words().list()
  verb =
    Verb.from_name(words.first() else "") else fail Refusal(:unknown, "no such command; try HELP")

  match (verb, words[1..]) {
    (:bone, [bone, top, bottom, ..]) =>
      :command(:map_bone(parse_name(bone), parse_depths(top, bottom), parse_outline(words[4..])))
    (:break, [piece, from, to]) => :command(parse_break(piece, from, to))
    (:erase, [bone]) => :command(:erase(parse_name(bone)))
    (:bones, []) => :query(:bones)
    (:outline, [bone]) => :query(:outline(parse_name(bone)))
    (:open, [jacket]) => :command(:open(parse_name(jacket)))
    (:add, [jacket, _, ..]) => :command(:add(parse_name(jacket), words[2..].map(parse_piece)))
    (:drop, [jacket, _, ..]) => :command(:drop(parse_name(jacket), words[2..].map(parse_piece)))
    (:seams, [jacket]) => :search(parse_name(jacket))
    (:seams, [jacket, from, to]) => :query(:seam(parse_name(jacket), parse_line(from, to)))
    (:split, [jacket, from, to, new]) =>
      :command(:split(parse_name(jacket), parse_line(from, to), parse_name(new)))
    (:discard, [jacket]) => :command(:discard(parse_name(jacket)))
    (:show, [jacket]) => :query(:show(parse_name(jacket)))
    (:jackets, []) => :query(:jackets)
    (:close, [jacket]) => :command(:close(parse_name(jacket)))
    (:map, [jacket]) => :query(:map(parse_name(jacket)))
    (:lift, [jacket]) => :command(:lift(parse_name(jacket)))
    (:unlift, [jacket]) => :command(:unlift(parse_name(jacket)))
    (:set, [name, value]) => :command(parse_setting(name, value))
    (:settings, []) => :query(:settings)
    (:help, []) => :query(:help)
    else => fail Refusal(:bad, "usage: {verb.usage}")
  }
}

fn parse_name(word: Str) -> Name {
  Name.of(word) else fail Refusal(:bad, "a name is 1 to 32 of a-z, 0-9, '-', '_' and '.'")
}

fn parse_piece(word: Str) -> PieceId {
  (bone, suffix) = word.cut('/')
  digits = suffix else return PieceId { bone: parse_name(bone) }
  if digits.to_int() is some(number) and number > 0 {
    return PieceId { bone: parse_name(bone), number }
  }

  fail Refusal(:bad, "a piece is named like femur or femur/2")
}

fn parse_number(word: Str, what: Str, least: Int, most: Int) -> Int {
  if word.to_int() is some(number) and least <= number <= most { return number }
  fail Refusal(:bad, "{what} is a whole number from {least} to {most}")
}

fn parse_setting(name: Str, value: Str) -> Command {
  parameter = Parameter.from_name(name) else fail Refusal(:bad, "no such setting; try SETTINGS")
  :set(parameter, parse_number(value, "the {name}", parameter.least, parameter.most))
}

fn parse_millimeters(word: Str, what: Str) -> Int {
  parse_number(word, what, -max_coordinate, max_coordinate)
}

fn parse_depths(top_word: Str, bottom_word: Str) -> Depths {
  top = parse_millimeters(top_word, "a depth")
  bottom = parse_millimeters(bottom_word, "a depth")
  if top >= bottom {
    fail Refusal(:bad, "the bottom has to be deeper than the top")
  }

  Depths { top, bottom }
}

fn parse_point(word: Str) -> Point {
  (x, some(y)) = word.cut(',') else fail Refusal(:bad, "a point is X,Y with no space")
  Point { x: parse_millimeters(x, "a coordinate"), y: parse_millimeters(y, "a coordinate") }
}

fn parse_line(from_word: Str, to_word: Str) -> Line {
  from = parse_point(from_word)
  to = parse_point(to_word)
  if from == to { fail Refusal(:bad, "a line needs two different points") }
  Line { from, to }
}

fn parse_break(piece: Str, from: Str, to: Str) -> Command {
  line = parse_line(from, to)
  :declare_break(parse_piece(piece), line)
}

fn parse_outline(words: [Str]) -> Outline {
  if not 3 <= words.size <= max_corners {
    fail Refusal(:bad, "an outline has 3 to {max_corners} corners")
  }

  outlines.from_corners(words.map(parse_point))
    else fail Refusal(:bad, "an outline can't be flat, touch itself or repeat a corner")
}
