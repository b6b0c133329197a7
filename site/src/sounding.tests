import ./helpers { profile_of }

test "restoring brings back readings that were changed, moved or removed, and drops new ones" {
  readings = profile_of([(0, 20.1, 15.3), (700, 14.9, 9.7), (1500, 9.3, 1.1), (3000, -1.1, -9.0)])
  var sounding = Sounding(readings)
  sounding.adjusted.set(0, :temperature, 3.0)
  sounding.adjusted.move(1, 900)
  sounding.adjusted.remove(2)
  sounding.adjusted.add_above(0)
  expect sounding.is_adjusted()

  sounding.restore()
  expect sounding.adjusted == readings and not sounding.is_adjusted()
}
