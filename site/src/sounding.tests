import json
import ./helpers { profile_of }
import ./samples { Sample }

test "restoring brings back readings that were changed, moved or removed, and drops new ones" {
  readings = profile_of([(0, 20.1, 15.3), (700, 14.9, 9.7), (1500, 9.3, 1.1), (3000, -1.1, -9.0)])
  var sounding = Sounding(readings)
  sounding.unmixed.set(0, :temperature, 3.0)
  sounding.unmixed.move(1, 900)
  sounding.unmixed.remove(2)
  sounding.unmixed.add_above(0)
  expect sounding.is_adjusted()

  sounding.restore()
  expect sounding.unmixed == readings and not sounding.is_adjusted()
}

test "a high gives the same readings whichever were tried before, and the lowest mixes nothing" (
  tried: List<Temperature>,
  last: Temperature,
) {
  var unmixed = Sample.loaded_gun.readings()
  unmixed.set(1, :dew_point, 10.0)
  var direct = Sounding(Sample.loaded_gun.readings())
  direct.adjust(unmixed)
  var roundabout = copy direct
  for high in tried { roundabout.set_high(high) }

  roundabout.set_high(last)
  direct.set_high(last)
  expect roundabout.afternoon() == direct.afternoon()
  roundabout.set_high(26.5)
  expect roundabout.afternoon() == Afternoon { readings: unmixed, top: 0 }
}

test "a high stops at each end of its range" {
  var burst = Sounding(Sample.early_burst.readings())
  burst.set_high(500.0)
  expect burst.high() == 43.0 and burst.is_adjusted()
  burst.set_high(-500.0)
  expect burst.high() == 28.0 and not burst.is_adjusted()
}

test "an adjustment keeps the mixed readings as the unmixed ones, unless it changes nothing" {
  var sounding = Sounding(Sample.loaded_gun.readings())
  sounding.set_high(34.0)
  mixed = copy sounding
  var shown = sounding.afternoon().readings
  sounding.adjust(shown)
  expect sounding == mixed

  shown.set(6, :temperature, 8.0)
  sounding.adjust(shown)
  sounding.set_high(30.0)
  expect sounding.high() == 34.0 and sounding.afternoon() == Afternoon { readings: shown, top: 0 }
}

test "a saved high that's outside its range isn't read" {
  var burst = Sounding(Sample.early_burst.readings())
  burst.set_high(43.0)
  saved = json.encode(burst)
  expect json.try_decode<Sounding>(saved) == burst
  expect json.try_decode<Sounding>(saved.replace("43.0", each("43.1", "28.0", "20.0"))) is none
}
