fn Widths.measure(edit self, region: Size, widths: [Distance]) {
  for width in widths { @note_reversal(region, Span { least: width, most: width }) }
}

test "there's no estimate before the first reversal" {
  expect Widths.new(4).estimate_for(each(0..4)) is none
}

test "a region without reversals borrows from the nearest, and from the lower of two" {
  var widths = Widths.new(7)
  widths.measure(1, [10])
  widths.measure(5, [30])
  expect List.filled_by(7, region => widths.estimate_for(region) else -1)
    == [10, 10, 10, 10, 30, 30, 30]
  expect widths.measured_in(2) is none
}

test "one odd reversal is ignored, and two are believed" {
  var widths = Widths.new(1)
  odd = each(2, 90)
  widths.measure(0, [10, 10, 10, 10, odd])
  expect widths.estimate_for(0) == 10
  widths.measure(0, [odd])
  expect widths.estimate_for(0) == odd
}

test "a doubtful reversal counts as its upper bound" {
  var widths = Widths.new(1)
  widths.note_reversal(0, Span { least: 4, most: 20 })
  expect widths.estimate_for(0) == 20
}

test "moves that probably stuck don't widen the estimate" {
  var widths = Widths.new(1)
  widths.measure(0, [4])
  for _ in 0..3 { widths.note_reversal(0, Span { least: 4, most: 20 }) }
  expect widths.estimate_for(0) == 4
}

test "the widest outside some regions leaves out just those, and any figure that was given" {
  var widths = Widths.new(4, 50)
  expect widths.widest_outside(0, none) == 0
  for region in 0..3 { widths.measure(region, [30 - 10 * region]) }
  expect widths.widest_outside(1, none) == 30 and widths.widest_outside(none, 0) == 20
  expect widths.widest_outside(0, 1) == 10
}
