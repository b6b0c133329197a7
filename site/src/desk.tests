import ./helpers { profile_of }

test "each day is restored to its own morning, whatever was done to the others" {
  own = profile_of([(0, 21.3, 14.7), (1000, 13.9, 8.1)])
  scribble = profile_of([(0, 1.0, 0.0), (5, 1.0, 0.0)])
  var desk = Desk()
  for sample in Sample.all {
    desk.open(sample)
    desk.adjust(scribble)
  }

  desk.open_own(own)
  desk.adjust(scribble)
  for sample in Sample.all {
    desk.open(sample)
    expect desk.sounding.unmixed == scribble
    desk.restore()
    expect desk.sounding.unmixed == sample.readings()
  }

  desk.open(none)
  desk.restore()
  expect desk.sounding.unmixed == own
}

test "her own readings can't be opened before there are any" {
  var desk = Desk()
  desk.open(none)
  expect desk == Desk()
}
