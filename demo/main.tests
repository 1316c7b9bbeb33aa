import system { FakeStdout }

test "the demo lands on every target, and finds the focuser's slack and sticking" {
  var stdout = FakeStdout.new()
  code = with Console = edit stdout { main() }
  expect code == 0
  expect stdout.out.utf8_lossy().lines() == [
    "600 (either): 100 to 586, 14 to 600",
    "400 (either): -200 to 414, -14 to 400",
    "450 (either): 64 to 450",
    "452 (either): 2 to 450, 11 to 461, -23 to 452",
    "300 (either): -152 to 300",
    "250 (from_below): -59 to 241, 23 to 250",
    "5 (from_below): -139 to 125, -124 to 1, 18 to 5",
    "The slack is 14 steps wide.",
    "Moves of up to 2 steps stick.",
  ]
}
