// The quarry's figures for drawing and weighing blocks.

pub table Parameter | least: Int | most: Int | meaning: Str {
  margin            | 1          | 1_000     | "mm of rock left around each bone"
  trench            | 1          | 1_000     | "mm of trench around the block"
  undercut          | 0          | 1_000     | "mm that the trench goes below the block"
  density           | 1          | 10_000    | "kg per cubic meter of rock and bone"
  plaster           | 0          | 1_000     | "kg per square meter of wrapping"
  limit             | 1          | 1_000_000 | "kg that the crew can lift"
}

pub data Parameters {
  margin: Size = 50,
  trench: Size = 150,
  undercut: Size = 100,
  density: Size = 2_300,
  plaster: Size = 25,
  limit: Size = 400,
}

pub fn Parameters.get(self, parameter: Parameter) -> Int {
  match parameter {
    :margin => @margin
    :trench => @trench
    :undercut => @undercut
    :density => @density
    :plaster => @plaster
    :limit => @limit
  }
}

pub fn Parameters.set(edit self, parameter: Parameter, value: Int) {
  require parameter.least <= value <= parameter.most

  match parameter {
    :margin => @margin = value
    :trench => @trench = value
    :undercut => @undercut = value
    :density => @density = value
    :plaster => @plaster = value
    :limit => @limit = value
  }
}
