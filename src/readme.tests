// README.md's sessions have to run as shown, one after another.
import ./helpers { ask }
import ./quarry { Quarry }

const readme: [u8] = embed "../README.md"

test "each command in README.md gets the reply that's shown under it" {
  text = readme.utf8() else panic("README.md is text")
  exchanges = text.split_text("\n    > ").list()[1..]
  expect not exchanges.is_empty()

  var quarry = Quarry()
  for exchange in exchanges {
    lines = exchange.cut_text("\n\n").0.lines()
    shown = lines[1..].map(line => line.trim_prefix("    ")).join("\n")
    expect ask(edit quarry, lines[0]) == shown
  }
}
