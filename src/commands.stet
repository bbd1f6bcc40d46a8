// Carries out the commands that change the quarry, and words their replies.
import ./pieces { Name }
import ./protocol { Command }
import ./quarry { Quarry }
import ./reports

pub fn run(edit quarry: Quarry, command: Command) -> Text {
  match command {
    :map_bone(bone, depths, outline) => {
      redrawn = quarry.map_bone(bone, depths, outline)
      with_redrawn("mapped {bone}", quarry, redrawn)
    }
    :open(jacket) => {
      quarry.open(jacket)
      reports.show(quarry, jacket)
    }
    :add(jacket, pieces) => {
      quarry.add(jacket, pieces)
      reports.show(quarry, jacket)
    }
    :close(jacket) => {
      quarry.close(jacket)
      reports.summary(quarry, jacket)
    }
    :lift(jacket) => {
      quarry.lift(jacket)
      reports.summary(quarry, jacket)
    }
  }
}

// Tells the mapper of each jacket that a command changed without naming it.
fn with_redrawn(heading: Str, quarry: Quarry, redrawn: [Name]) -> Text {
  var reply: Text = heading
  for jacket in redrawn { reply.add("\nredrew {reports.summary(quarry, jacket)}") }
  reply
}
