// Parses a line into a request. README.md lists the commands.
import ./geometry { Point }
import ./pieces { Depths, max_coordinate, max_corners, Name, Outline }
import ./refusal { Refusal }

pub type Command = | map_bone(bone: Name, depths: Depths, outline: Outline)

pub fn parse(line: Str) -> Command {
  lowered = line.lower_ascii()
  words = lowered.words().list()
  match words[..] {
    ["bone", bone, top, bottom, ..] =>
      :map_bone(parse_name(bone), parse_depths(top, bottom), parse_outline(words[4..]))
    else => fail Refusal(:unknown, "no such command")
  }
}

fn parse_name(word: Str) -> Name {
  Name.of(word) else fail Refusal(:bad, "a name is 1 to 32 of a-z, 0-9, '-', '_' and '.'")
}

fn parse_number(word: Str, what: Str, least: Int, most: Int) -> Int {
  if word.to_int() is some(number) and least <= number <= most { return number }
  fail Refusal(:bad, "{what} is a whole number from {least} to {most}")
}

fn parse_millimeters(word: Str, what: Str) -> Int {
  parse_number(word, what, -max_coordinate, max_coordinate)
}

fn parse_depths(top_word: Str, bottom_word: Str) -> Depths {
  top = parse_millimeters(top_word, "a depth")
  bottom = parse_millimeters(bottom_word, "a depth")
  if top >= bottom {
    fail Refusal(:bad, "the bottom has to be deeper than the top")
  }

  Depths { top, bottom }
}

fn parse_point(word: Str) -> Point {
  (x, some(y)) = word.cut(',') else fail Refusal(:bad, "a point is X,Y with no space")
  Point { x: parse_millimeters(x, "a coordinate"), y: parse_millimeters(y, "a coordinate") }
}

fn parse_outline(words: [Str]) -> Outline {
  corners = words.map(parse_point)
  if not 3 <= corners.size <= max_corners {
    fail Refusal(:bad, "an outline has 3 to {max_corners} corners")
  }

  corners
}
