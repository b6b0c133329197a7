// What the page knows, and the only ways to change it.
import ./desk { Desk }
import ./forecast { Forecast }
import ./samples { Sample }

pub var desk = Desk()

pub live sounding = @desk.sounding
pub live profile = @sounding.adjusted
pub live forecast = Forecast(@profile)

pub fn open(day: Sample) { @desk.open(day) }
