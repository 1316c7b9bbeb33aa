import ./readings { Reading }
import ./settings { Settings }
import ./tracker { Tracker }

fn sample() -> Save {
  var tracker = Tracker.new(Settings { low: 0, high: 1000, regions: 1 }, Reading { position: 500 })
  for (steps, position) in [(100, 600), (-100, 520), (-5, 520), (-150, 520)] {
    tracker.record(steps, Reading { position })
  }

  Save.of_tracker(tracker, false)
}

test "a save is a line of printable ASCII that names its version, and reads back" (save: Save) {
  line = save.line()
  expect line.starts_with("backlash-v1:") and line.bytes.all(byte => byte is '!'..='~')
  expect Save.read(line) == save
}

test "white space around a line is ignored" {
  space = each(" ", "\n", "\r\n", "\t\t", "\u{b}", "\u{a0}")
  expect Save.read("{space}{sample().line()}{space}") == sample()
}

test "a line whose checksum is right is still damaged if no compensator could hold it" {
  (from, to) = each(
    (`"high":1000`, `"high":0`),
    (`"position":520`, `"position":1000000000000001`),
    (`[{"one":20}]`, `[]`),
    (`{"one":20}`, `{"one":-20}`),
    (`"suspected":5`, `"suspected":100`),
    (`"least":150`, `"least":151`),
  )

  body = json.encode(sample()).replace(from, to)
  expect Save.read("{heading}{body}:{checksum(body)}") is none
}
