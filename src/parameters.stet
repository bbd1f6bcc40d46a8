// The quarry's figures for drawing and weighing blocks.

pub type Margin = Int where 1 <= it <= 1_000
pub type Width = Int where 0 <= it <= 1_000

pub data Parameters {
  margin: Margin = 50,    // The rock that's left around each bone, in mm.
  trench: Width = 150,    // The trench's width, in mm.
  undercut: Width = 100,  // How far the trench goes below the block, in mm.
  density: Int = 2_300,   // Of rock and bone alike, in kg per cubic meter.
  plaster: Int = 25,      // The wrapping's weight, in kg per square meter.
  limit: Int = 400,       // The most that the crew can lift, in kg.
}
