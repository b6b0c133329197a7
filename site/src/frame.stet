// Where temperatures and heights go on the chart, in pixels from its top left corner. As on a
// forecaster's skew-T diagram, lines of equal temperature lean to the right.
import ./profile { Curve, Height, Level, Profile, Temperature, nearest_temperature, to_float }

pub const left = 46.0
pub const top = 26.0
const right_margin = 26.0
const bottom_margin = 34.0

// The lowest kilometers decide what a bubble does, so they get more room. At this height the scale
// is half of what it is at the ground.
const stretch_height = 4000.0

// The degrees of room that there are to drag into, on each side of the morning's readings.
const dragging_room = 12.0

pub data Point { x: F64, y: F64 }
pub data Extent { width: F64, height: F64 }

pub fn Point.distance_to(self, other: Point) -> F64 { (@x - other.x).hypot(@y - other.y) }

// `cold_edge` and `warm_edge` are the temperatures at the bottom corners. The top corners are
// `skew` degrees colder.
pub data Frame { extent: Extent, ceiling: Height, cold_edge: F64, warm_edge: F64, skew: F64 }

// Returns a frame that fits every reading of both profiles. It only grows for a shown reading
// that would be out of sight, so dragging within it leaves it as it is.
pub fn Frame.around(morning: Profile, shown: Profile, extent: Extent) -> Frame {
  ceiling = max(morning.highest().height, shown.highest().height)
  skew = min(F64(ceiling) / 250.0, 70.0)
  var frame = Frame { extent, ceiling, cold_edge: 0.0, warm_edge: 42.0, skew }
  frame.widen_for(morning, dragging_room)
  frame.widen_for(shown, 0.0)
  frame
}

fn Frame.widen_for(edit self, profile: Profile, room: F64) {
  for level in profile.levels {
    lean = @skew * @share_up(level.height)
    @cold_edge = min(@cold_edge, to_float(level.dew_point) + lean - room)
    @warm_edge = max(@warm_edge, to_float(level.temperature) + lean + room)
  }
}

pub fn Frame.right(self) -> F64 { @extent.width - right_margin }

pub fn Frame.bottom(self) -> F64 { @extent.height - bottom_margin }

fn stretched(height: Height) -> F64 { (F64(height) / stretch_height).log1p() }

fn Frame.share_up(self, height: Height) -> F64 { stretched(height) / stretched(@ceiling) }

fn Frame.pixels_per_degree(self) -> F64 { (@right() - left) / (@warm_edge - @cold_edge) }

pub fn Frame.y(self, height: Height) -> F64 { @bottom() - @share_up(height) * (@bottom() - top) }

pub fn Frame.point(self, temperature: F64, height: Height) -> Point {
  leaned = temperature + @skew * @share_up(height)
  Point { x: left + (leaned - @cold_edge) * @pixels_per_degree(), y: @y(height) }
}

pub fn Frame.point_of(self, level: Level, curve: Curve) -> Point {
  @point(to_float(level.value(curve)), level.height)
}

// The temperature at a place along a level. Past the chart's side, it's the one just inside that.
pub fn Frame.temperature_at(self, x: F64, height: Height) -> Temperature {
  across = x.clamp(left + 2.0, @right() - 2.0) - left
  nearest_temperature(@cold_edge + across / @pixels_per_degree() - @skew * @share_up(height))
}

// The height at `y`, to the nearest ten meters.
pub fn Frame.height_at(self, y: F64) -> Height {
  share = (@bottom() - y) / (@bottom() - top)
  height = (share * stretched(@ceiling)).expm1() * stretch_height
  ((height / 10.0).round() * 10.0).to_int_clamped(0, @ceiling)
}

// Points along a curve. The stretched scale bends it a little between readings.
pub fn Frame.curve(self, profile: Profile, curve: Curve) -> List<Point> {
  var points = List<Point>()
  for i in 1..profile.levels.size {
    (below, above) = (profile.levels[i - 1], profile.levels[i])
    for height in below.height..above.height by 200 {
      points.push(@point(below.toward(above, curve, height), height))
    }
  }

  points + [@point_of(profile.highest(), curve)]
}

// Round heights that are far enough apart to label.
pub fn Frame.height_ticks(self) -> List<Height> {
  step = if @ceiling < 3000 { 200 } else { 1000 }
  var ticks: List<Height> = [0]
  for height in step..=@ceiling by step {
    is_round = height <= 6000 or height % 2000 == 0
    if is_round and @y(ticks[ticks.size - 1]) - @y(height) >= 18.0 { ticks.push(height) }
  }

  ticks
}

// The multiples of ten degrees whose lines cross the chart.
pub fn Frame.isotherms(self) -> List<Int> {
  List.filled_by(19, i => i * 10 - 120).filter(it => @cold_edge - @skew < F64(it) < @warm_edge)
}

// The text of an SVG `points` attribute.
pub fn svg_points(points: [Point]) -> Text {
  points.map(point => "{point.x.to_fixed(1)},{point.y.to_fixed(1)}").join(" ")
}
