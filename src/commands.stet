// Carries out the commands that change the quarry, and words their replies.
import ./protocol { Command }
import ./quarry { Quarry }

pub fn run(edit quarry: Quarry, command: Command) -> Text {
  match command {
    :map_bone(bone, depths, outline) => {
      quarry.map_bone(bone, depths, outline)
      "mapped {bone}"
    }
  }
}
