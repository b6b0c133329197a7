// The chart's drawing: its grid, the shading and the curves.
import ./bubble
import ./frame { Frame, left, svg_points, top }
import ./layers { Layer }
import ./profile { Curve, Height, to_float }
import ./saved
import ./shown
import ./wording

pub view Plot(frame: Frame) {
  (width, height) = (frame.right() - left, frame.bottom() - top)

  <svg
    viewBox="0 0 {frame.extent.width} {frame.extent.height}"
    role="img"
    aria-label="Temperature, dew point and the bubble's path, by height"
  >
    <clipPath id="plot-area"><rect x={left} y={top} width={width} height={height}/></clipPath>
    <HeightAxis frame={frame}/>
    <TemperatureAxis frame={frame}/>
    <MixedLayer frame={frame}/>
    <g clip-path="url(#plot-area)">
      for i, layer in shown.forecast.layers key i { <Shading frame={frame} layer={layer}/> }
      <Curves frame={frame}/>
      <Bubble frame={frame}/>
    </g>
    <Markers frame={frame}/>
  </svg>
}

view MixedLayer(frame: Frame) {
  y = frame.y(shown.afternoon.top)

  if shown.afternoon.top > 0 {
    <rect
      class="mixed-layer"
      x={left}
      y={y}
      width={frame.right() - left}
      height={frame.bottom() - y}
    />
  }
}

view HeightAxis(frame: Frame) {
  for height in frame.height_ticks() {
    y = frame.y(height)
    <line class="grid" data-height={height} x1={left} y1={y} x2={frame.right()} y2={y}/>
    <text class="height-label" x={left - 8.0} y={y}>
      if height % 1000 == 0 { "{height / 1000} km" } else { "{(F64(height) / 1000.0).to_fixed(1)}" }
    </text>
  }
}

view TemperatureAxis(frame: Frame) {
  for degrees in frame.isotherms() {
    (foot, head) = (frame.point(F64(degrees), 0), frame.point(F64(degrees), frame.ceiling))
    <line
      class="grid"
      class.freezing={degrees == 0}
      data-degrees={degrees}
      clip-path="url(#plot-area)"
      x1={foot.x}
      y1={foot.y}
      x2={head.x}
      y2={head.y}
    />
    if foot.x >= left {
      <text class="degree-label" x={foot.x} y={foot.y + 24.0}>"{degrees}°"</text>
    } else {
      if head.x <= frame.right() {
        <text class="degree-label" x={head.x} y={top - 10.0}>"{degrees}°"</text>
      }
    }
  }
}

// The area between the parcel's path and the temperature curve.
view Shading(frame: Frame, layer: Layer) {
  up = layer.path.map(parcel => frame.point(parcel.temperature, parcel.height))
  down = layer.path.reversed().map(parcel => frame.point(parcel.surroundings, parcel.height))

  <polygon class="shade-{layer.kind.name}" points={svg_points(up + down)}/>
}

view Curves(frame: Frame) {
  for curve in Curve.all {
    <polyline
      class="morning curve-{curve.name}"
      points={svg_points(frame.curve(saved.sounding.morning, curve))}
    />
  }

  path = shown.forecast.path.map(parcel => frame.point(parcel.temperature, parcel.height))

  <polyline class="parcel" points={svg_points(path)}/>
  for curve in Curve.all.reversed() {
    <polyline
      class="adjusted curve-{curve.name}"
      points={svg_points(frame.curve(shown.readings, curve))}
    />
  }
}

view Bubble(frame: Frame) {
  center = frame.point(bubble.parcel.temperature, bubble.parcel.height)

  if bubble.is_rising {
    <circle class="bubble" cx={center.x} cy={center.y} r="9"/>
  }
}

view Markers(frame: Frame) {
  forecast = shown.forecast

  if forecast.cloud_base is some(base) and base > 0 {
    <Marker frame={frame} height={base} name="base" label_offset={13.0}/>
  }
  if forecast.cloud_top is :at(height) {
    <Marker frame={frame} height={height} name="top" label_offset={-5.0}/>
  }
  if forecast.warmth_needed is some(needed) {
    tip = frame.point(to_float(needed), 0)
    if tip.x <= frame.right() {
      <polygon
        class="breakthrough"
        points="{tip.x},{tip.y} {tip.x + 6.0},{tip.y + 11.0} {tip.x - 6.0},{tip.y + 11.0}"
      />
    }
  }
}

// The curves lean left near the top of the chart, so a label there goes on the right.
view Marker(frame: Frame, height: Height, name: Str, label_offset: F64) {
  y = frame.y(height)
  is_high = y < frame.bottom() / 4.0

  <line class="marker marker-{name}" x1={left} y1={y} x2={frame.extent.width} y2={y}/>
  <text
    class="marker-label"
    class.high={is_high}
    x={if is_high { frame.right() } else { left + 4.0 }}
    y={y + label_offset}
  >
    "Cloud {name} {wording.meters(height)}"
  </text>
}
