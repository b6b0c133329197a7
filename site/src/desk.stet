// The sounding that's open, and the others that the forecaster has worked on.
import ./samples { Sample }
import ./sounding { Sounding }

pub type Desk { pub readonly day: Sample, pub sounding: Sounding, set_aside: Map<Sample, Sounding> }

pub fn Desk.new() -> Desk {
  Desk { day: :loaded_gun, sounding: Sounding(Sample.loaded_gun.readings()), set_aside: Map() }
}

// Opens a day as it was last left.
pub fn Desk.open(edit self, day: Sample) {
  if day == @day { return }
  opened = @set_aside.swap_remove(day) else Sounding(day.readings())
  @set_aside[@day] = replace(edit @sounding, opened)
  @day = day
}
