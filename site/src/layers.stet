// Splits a parcel's path into the stretches where it's warmer or colder than its surroundings.
import ./parcel { Parcel }
import ./profile { Height }

// A warm layer of cloud with less energy than this is slight. It's shaded and the bubble gains it,
// but a reading couldn't show it, so no figure hangs on it.
pub const least_warmth = 1.0

pub type Kind = warm_and_dry | warm_in_cloud | cold

// Whether a layer of this kind, with this much energy, is warm cloud that's more than slight.
pub fn Kind.has_rising_energy(self, energy: F64) -> Bool {
  self == :warm_in_cloud and energy >= least_warmth
}

// `energy` is in joules per kilogram, and is negative in a cold layer.
pub data Layer { kind: Kind, path: List<Parcel>, energy: F64 }

pub fn Layer.top(self) -> Height { @path[@path.size - 1].height }

pub fn Layer.has_rising_energy(self) -> Bool { @kind.has_rising_energy(@energy) }

pub fn layers_of(path: [Parcel]) -> List<Layer> {
  claim every layer in result { layer.path.size >= 2 }

  var layers = List<Layer>()
  for i in 1..path.size {
    (lower, higher) = (path[i - 1], path[i])
    gain = lower.energy_to(higher)
    kind = kind_of(gain > 0.0, lower.is_saturated)
    if layers.last()?.kind != kind { layers.push(Layer { kind, path: [lower], energy: 0.0 }) }

    edit layer = layers[layers.size - 1]
    layer.path.push(higher)
    layer.energy += gain
  }

  layers
}

pub table kind_of(is_warm: Bool, is_saturated: Bool) -> Kind {
  true  | true  => :warm_in_cloud
  true  | false => :warm_and_dry
  false | _     => :cold
}

// The convective available potential energy, or CAPE.
pub fn rising_energy(layers: [Layer]) -> F64 {
  layers.sum(layer => if layer.has_rising_energy() { layer.energy } else { 0.0 })
}

// The convective inhibition, or CIN, which is what it costs to reach the layer that has the most
// rising energy. Returns none if no layer has any.
pub fn lid_energy(layers: [Layer]) -> F64? {
  claim (result is not none)
    == any layer in layers { layer.kind == :warm_in_cloud and layer.energy >= 1.0 }

  richest = try layers.filter(layer => layer.has_rising_energy()).max_by(layer => layer.energy)
  layers.sum(layer => if layer.kind == :cold and layer.top() < richest.top() {
    -layer.energy
  } else {
    0.0
  })
}
