// What the page knows, and the only ways to change it.
import ./forecast { Forecast }
import ./samples { Sample }
import ./sounding { Sounding }

pub var sounding = Sounding(Sample.loaded_gun.readings())
pub live profile = @sounding.adjusted
pub live forecast = Forecast(@profile)
