// How far a bubble of surface air gets by itself.
import ./layers { kind_of }
import ./parcel { Parcel }
import ./profile { Height, Profile, max_height }

// A bubble leaves the ground at 5 m/s, which is this many joules per kilogram.
pub const starting_energy = 12.5

// A cloud that's warm this many meters above its base has broken through.
pub const towering_depth = 3000

pub type Fate =
  | stalls(height: Height)
  | cloud(base: Height, top: Height)
  | towers(base: Height, top: Height)
  // It's still climbing or coasting at the highest reading, with or without having made a cloud.
  | escapes(base: Height?, height: Height)

pub fn Fate.breaks_through(self) -> Bool { self is :towers(_, _) | :escapes(_, _) }

// The height at which the bubble settles, or is last seen.
pub fn Fate.height(self) -> Height {
  match self {
    :stalls(height) | :cloud(_, height) | :towers(_, height) | :escapes(_, height) => height
  }
}

// The bubble spends energy wherever it's colder than its surroundings, and stops when it has none.
// It gains energy only inside its cloud, since a dry thermal soon loses any spare warmth by mixing.
//
// This is a second climb, beside `parcel.lift`. That one keeps every step up to the highest
// reading, for the shading and the energies. This one keeps none and stops where the bubble does,
// since the searches in breakthrough.stet repeat it for each tenth of a degree. Both take the same
// steps, and ask layers.stet which warmth counts.
pub fn fate_of(profile: Profile) -> Fate {
  // A cloud is upright and within the readings.
  claim match result {
    :stalls(height) => height <= profile.highest().height
    :cloud(base, top) => base <= top <= profile.highest().height
    :towers(base, top) => base + 3000 <= top <= profile.highest().height
    :escapes(_, height) => height == profile.highest().height
  }

  // A cloud ends where it was last warm, if it ever was, and towers just when that's 3 km up it.
  spec warm_top = last_warm_above(profile, Parcel.at_surface(profile), 12.5, 0.0)
  claim if result is :towers(_, top) { warm_top == top }
  claim if result is :cloud(base, top) and warm_top is some(warm) {
    top == warm and top < base + 3000
  }

  // A bubble only stalls if it runs out of energy, and only leaves the readings if it doesn't.
  spec is_spent = runs_out(profile, Parcel.at_surface(profile), 12.5)
  claim if result is :stalls(_) | :cloud(_, _) { is_spent }
  claim if result is :escapes(_, _) { not is_spent }

  var parcel = Parcel.at_surface(profile)
  var energy = starting_energy
  var base: Height? = if parcel.is_saturated { 0 } else { none }
  var last_warm: Height? = none
  var layer_warmth = 0.0

  while parcel.height < profile.highest().height {
    invariant if base is some(bottom) { bottom <= parcel.height }
    invariant if last_warm is some(top) { base is some(bottom) and bottom <= top <= parcel.height }
    invariant is_spent == runs_out(profile, parcel, energy)
    invariant warm_top == (last_warm_above(profile, parcel, energy, layer_warmth) else last_warm)

    higher = parcel.next(profile)
    gain = parcel.energy_to(higher)
    if energy + gain <= 0.0 {
      return settle(base, last_warm, stall_height(parcel, higher, energy))
    }

    if parcel.is_saturated or gain < 0.0 { energy += gain }
    kind = kind_of(gain > 0.0, parcel.is_saturated)
    layer_warmth = if kind == :warm_in_cloud { layer_warmth + gain } else { 0.0 }
    if kind.has_rising_energy(layer_warmth) { last_warm = higher.height }
    parcel = higher
    if parcel.is_saturated and base is none { base = parcel.height }
  }

  // It has energy left, so it's through. Only a cloud that's already deep is taken to sink back.
  if not parcel.is_buoyant() {
    settled = settle(base, last_warm, parcel.height)
    if settled is :towers(_, _) { return settled }
  }

  :escapes(base, parcel.height)
}

// Whether a bubble that has this much energy here has none left at some step within the readings.
spec fn runs_out(profile: Profile, parcel: Parcel, energy: F64) -> Bool {
  decreases max_height - parcel.height

  if parcel.height >= profile.highest().height { return false }
  higher = parcel.next(profile)
  gain = parcel.energy_to(higher)
  left = if parcel.is_saturated or gain < 0.0 { energy + gain } else { energy }
  energy + gain <= 0.0 or runs_out(profile, higher, left)
}

// The top of the last warm layer of cloud that has at least 1 J/kg, in the rest of a bubble's
// climb. `gathered` is what it has so far from the layer that it's in.
spec fn last_warm_above(profile: Profile, parcel: Parcel, energy: F64, gathered: F64) -> Height? {
  decreases max_height - parcel.height

  if parcel.height >= profile.highest().height { return none }
  higher = parcel.next(profile)
  gain = parcel.energy_to(higher)
  if energy + gain <= 0.0 { return none }
  if not (parcel.is_saturated and gain > 0.0) {
    left = if parcel.is_saturated or gain < 0.0 { energy + gain } else { energy }
    return last_warm_above(profile, higher, left, 0.0)
  }

  later = last_warm_above(profile, higher, energy + gain, gathered + gain)
  if later is none and gathered + gain >= 1.0 { higher.height } else { later }
}

// A cloud that overshoots sinks back, to where it was last warm. One that never was stays at `end`.
fn settle(base: Height?, last_warm: Height?, end: Height) -> Fate {
  bottom = base else return :stalls(end)
  top = last_warm else return :cloud(bottom, end)
  if top - bottom >= towering_depth { :towers(bottom, top) } else { :cloud(bottom, top) }
}

// Where the energy runs out during a step. Buoyancy changes evenly there, so this is the first root
// of a quadratic.
fn stall_height(lower: Parcel, higher: Parcel, energy: F64) -> Height {
  depth = higher.height - lower.height
  slope = (higher.buoyancy() - lower.buoyancy()) / F64(depth)
  root = (lower.buoyancy().powi(2) - 2.0 * energy * slope).sqrt()
  lower.height + (2.0 * energy / (root - lower.buoyancy())).round().to_int_clamped(0, depth)
}
