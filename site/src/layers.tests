// A step is 100 m, and the air is at 245.166 K. So a mean degree of warmth earns 4 J/kg in a step.
fn layers_from(excesses: [F64], dry_steps: Int) -> List<Layer> {
  air = 9.80665 * 25.0 - 273.15
  layers_of(List.filled_by(excesses.size, i => Parcel {
    height: 100 * i,
    pressure: 1000.0,
    temperature: air + excesses[i],
    surroundings: air,
    is_saturated: i >= dry_steps,
  }))
}

fn expect_energies(layers: [Layer], rising: F64, lid: F64?) {
  expect rising_energy(layers).round_to(6) == rising
  expect lid_energy(layers)?.round_to(6) == lid
}

test "warmth below the cloud base neither counts as rising energy nor pays for the lid" {
  layers = layers_from([0.0, 9.0, 0.0, -1.0, 0.0, 2.0, 0.0], 3)
  expect layers.map(layer => layer.kind) == [:warm_and_dry, :cold, :warm_in_cloud]
  expect_energies(layers, 8.0, 4.0)
}

test "every warm layer adds energy, but only the cold ones below the richest are its lid" {
  (lower, upper, lid) = each((3.0, 5.0, 12.0), (5.0, 3.0, 4.0))
  layers = layers_from([0.0, -1.0, 0.0, lower, 0.0, -2.0, 0.0, upper, 0.0, -7.0], 0)
  expect_energies(layers, 32.0, lid)
}

test "a warm layer that the readings cut off counts as far as they go" {
  expect_energies(layers_from([0.0, 2.0, 4.0], 0), 16.0, 0.0)
}

test "with no warm cloud there's no lid to report" {
  expect_energies(layers_from([0.0, each(0.0, -3.0)], 0), 0.0, none)
  expect_energies(layers_from([0.0, -1.0, 0.0, 3.0], 4), 0.0, none)
}

test "each layer under 1 J/kg counts for nothing, even if together they have more" {
  slight = [0.0, -1.0, 0.0, 0.24, 0.0, -2.0, 0.0, 0.24, 0.0]
  expect layers_from(slight, 0).count(layer => layer.kind == :warm_in_cloud) == 2
  expect_energies(layers_from(slight, 0), 0.0, none)
  expect_energies(layers_from(slight + [-1.0, 0.0, 0.26, 0.0], 0), 1.04, 16.0)
}
