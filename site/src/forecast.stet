// Everything that the page reports about a profile.
import ./breakthrough
import ./fate { Fate, fate_of }
import ./layers { Layer, layers_of, lid_energy, rising_energy }
import ./parcel { Parcel, lift }
import ./profile { Height, Profile, Temperature, to_float }

pub type CloudTop = no_cloud | at(Height) | unknown

// `cloud_base` is where the parcel saturates, even if a bubble stalls before it gets there.
pub data Forecast {
  path: List<Parcel>,
  layers: List<Layer>,
  fate: Fate,
  cloud_base: Height?,
  cloud_top: CloudTop,
  rising_energy: F64,
  lid_energy: F64?,
  warmth_needed: Temperature?,
}

pub fn Forecast.new(profile: Profile) -> Forecast {
  // The parcel is buoyant at the top if it's warmer than the highest reading when it gets there.
  spec highest = profile.levels[profile.levels.size - 1]
  claim result.path.last() is some(last)
    and last.height == highest.height
    and result.is_buoyant_at_top() == (last.temperature > to_float(highest.temperature))

  // While it's buoyant there, the cloud top is unknown.
  claim if result.is_buoyant_at_top() { result.cloud_top == :unknown }

  // Otherwise a cloud that settles has its top reported.
  claim if not result.is_buoyant_at_top() and result.fate is :cloud(_, top) | :towers(_, top) {
    result.cloud_top == :at(top)
  }

  // A bubble that stalls in clear air is given no cloud.
  claim (result.cloud_top == :no_cloud)
    == (result.fate is :stalls(_) and not result.is_buoyant_at_top())

  // A cloud top is never made up for air that wasn't measured.
  claim if result.cloud_top is :at(top) { top <= profile.highest().height }
  claim if result.fate is :escapes(_, _) { result.cloud_top == :unknown }

  // The path and the verdict are those of this very profile.
  claim identical(result.path, lift(profile)) and result.fate == fate_of(profile)
  claim result.warmth_needed == breakthrough.warmth_needed(profile)

  // Any readings at all get a forecast.
  claim never panics
  claim terminates

  path = lift(profile)
  layers = layers_of(path)
  fate = fate_of(profile)
  Forecast {
    fate,
    cloud_base: path.first_where(parcel => parcel.is_saturated)?.height,
    cloud_top: cloud_top(fate, path[path.size - 1]),
    rising_energy: rising_energy(layers),
    lid_energy: lid_energy(layers),
    warmth_needed: breakthrough.warmth_needed(profile),
    path,
    layers,
  }
}

// The top is unknown even if a lid stops the bubble lower down. To report that shallow top would
// hide that the readings can't say how tall a storm might grow.
fn cloud_top(fate: Fate, at_highest_reading: Parcel) -> CloudTop {
  if at_highest_reading.is_buoyant() { return :unknown }
  match fate {
    :stalls(_) => :no_cloud
    :cloud(_, top) | :towers(_, top) => :at(top)
    :escapes(_, _) => :unknown
  }
}

// The top of the highest layer with rising energy, if that's above where the bubble settles.
pub fn Forecast.unreached_top(self) -> Height? {
  claim if result is some(top) {
    any layer in @layers {
      layer.kind == :warm_in_cloud and layer.energy >= 1.0 and layer.top() == top
    }
  }

  highest = try @layers.last_where(layer => layer.has_rising_energy())
  if highest.top() > @fate.height() { highest.top() } else { none }
}

pub fn Forecast.is_buoyant_at_top(self) -> Bool { @path[@path.size - 1].is_buoyant() }

// The parcel at any height up to the highest reading.
pub fn Forecast.parcel_at(self, height: Height) -> Parcel {
  index = @path.find_where(parcel => parcel.height > height) else return @path[@path.size - 1]
  (lower, higher) = (@path[index - 1], @path[index])
  share = F64(height - lower.height) / F64(higher.height - lower.height)
  Parcel {
    ..lower,
    height,
    pressure: lower.pressure + share * (higher.pressure - lower.pressure),
    temperature: lower.temperature + share * (higher.temperature - lower.temperature),
    surroundings: lower.surroundings + share * (higher.surroundings - lower.surroundings),
  }
}
