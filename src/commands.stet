// Carries out the commands that change the quarry, and words their replies.
import ./pieces { Name }
import ./protocol { Command }
import ./quarry { Quarry }
import ./reports

pub fn run(edit quarry: Quarry, command: Command) -> Text {
  match command {
    :map_bone(bone, depths, outline) => {
      redrawn = quarry.map_bone(bone, depths, outline)
      with_affected("mapped {bone}", quarry, redrawn)
    }
    :declare_break(piece, line) => {
      redrawn = quarry.declare_break(piece, line)
      with_affected(reports.list_outlines(quarry, piece.bone), quarry, redrawn)
    }
    :erase(bone) => {
      redrawn = quarry.erase_bone(bone)
      with_affected("erased {bone}", quarry, redrawn)
    }
    :open(jacket) => {
      quarry.open(jacket)
      reports.show(quarry, jacket)
    }
    :add(jacket, pieces) => {
      quarry.add(jacket, pieces)
      reports.show(quarry, jacket)
    }
    :drop(jacket, pieces) => {
      quarry.drop(jacket, pieces)
      reports.show(quarry, jacket)
    }
    :split(jacket, line, new) => {
      split = quarry.split(jacket, line, new)
      heading = "split {jacket}, breaking {reports.list_broken(split.broken)}"
      halves = "{reports.summary(quarry, jacket)}\n{reports.summary(quarry, new)}"
      with_affected("{heading}\n{halves}", quarry, split.redrawn)
    }
    :discard(jacket) => {
      quarry.discard(jacket)
      "discarded {jacket}"
    }
    :close(jacket) => {
      quarry.close(jacket)
      reports.map(quarry, jacket)
    }
    :lift(jacket) => {
      quarry.lift(jacket)
      reports.summary(quarry, jacket)
    }
    :unlift(jacket) => {
      quarry.unlift(jacket)
      reports.summary(quarry, jacket)
    }
    :set(parameter, value) => {
      // The reply says "redrew" of each of these, even if it was only reweighed or left as it was.
      affected = quarry.set(parameter, value)
      with_affected("{parameter.name} {value}", quarry, affected)
    }
  }
}

// Tells the mapper of each jacket that a command affects without naming it.
fn with_affected(heading: Str, quarry: Quarry, affected: [Name]) -> Text {
  var reply: Text = heading
  for jacket in affected { reply.add("\nredrew {reports.summary(quarry, jacket)}") }
  reply
}
