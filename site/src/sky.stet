// A picture of what the bubble makes, on the chart's scale of heights.
import page
import ./bubble
import ./cloud
import ./fate { Fate }
import ./frame { Frame }
import ./profile { Height }
import ./shown

// A tower that ends above this height spreads into an anvil, and is drawn as a thunderstorm.
const storm_height = 7000

var width = 250.0

live middle = @width / 2.0

pub view Sky(frame: Frame) {
  task measure {
    await page.watch_rect("#sky", found => if found is some(box) and box.width > 0.0 {
      @width = box.width
    })
  }

  fate = shown.forecast.fate

  <div id="sky" class.stormy={fate is :towers(_, _) | :escapes(some(_), _)}>
    <svg viewBox="0 0 {@width} {frame.extent.height}" role="img" aria-label="The sky">
      <Paints/>
      <circle class="sun" cx={@width * 0.8} cy="50" r={@width * 0.3} fill="url(#sunlight)"/>
      <Hills ground={frame.bottom()}/>
      <Weather frame={frame} fate={fate} reached={bubble.parcel.height}/>
      if shown.forecast.cloud_top == :unknown {
        <text class="unknown" x={@middle} y="72">"?"</text>
      }
      <rect class="ground" y={frame.bottom()} width={@width} height="40"/>
      <circle class="bubble" cx={@middle} cy={frame.y(bubble.parcel.height)} r="8"/>
    </svg>
  </div>
}

// The cloud as it is when the bubble has reached a height.
view Weather(frame: Frame, fate: Fate, reached: Height) {
  y = frame.y(reached)

  match fate {
    :stalls(_) | :escapes(none, _) => {}
    :cloud(0, _) => <rect
      class="fog"
      x="-10"
      y={y}
      width={@width + 20.0}
      height={frame.bottom() - y}
    />
    :towers(base, top) if reached == top => <Tower frame={frame} base={base} top={top}/>
    :escapes(some(base), top) if reached == top => <g mask="url(#fading)">
      <Cloud base={frame.y(base)} top={y}/>
    </g>
    :cloud(base, _) | :towers(base, _) | :escapes(some(base), _) => if reached > base {
      <Cloud base={frame.y(base)} top={y}/>
    }
  }
}

view Paints() {
  <defs>
    <radialGradient id="sunlight">
      <stop offset="0.2" stop-color="#fffbe6"/>
      <stop offset="0.27" stop-color="#ffefb0" stop-opacity="0.5"/>
      <stop offset="1" stop-color="#ffefb0" stop-opacity="0"/>
    </radialGradient>
    <radialGradient id="puff" cx="0.62" cy="0.2" r="0.85">
      <stop offset="0.3" stop-color="#ffffff"/>
      <stop offset="1" stop-color="#ccd8e8"/>
    </radialGradient>
    <linearGradient id="underside" x2="0" y2="1">
      <stop offset="0" stop-color="#2c3350" stop-opacity="0"/>
      <stop offset="1" stop-color="#2c3350"/>
    </linearGradient>
    <linearGradient id="fade" x2="0" y2="1">
      <stop offset="0.03" stop-color="black"/>
      <stop offset="0.25" stop-color="white"/>
    </linearGradient>
    <linearGradient id="ice" x2="0" y2="1">
      <stop offset="0.1" stop-color="#ffffff"/>
      <stop offset="0.7" stop-color="#a9b7d0"/>
    </linearGradient>
    <filter id="billow" filterUnits="userSpaceOnUse" x="-140" width={max(@width, 140.0) + 140.0}>
      <feTurbulence type="fractalNoise" baseFrequency="0.06" numOctaves="2"/>
      <feDisplacementMap in="SourceGraphic" scale={@width / 16.0}/>
      <feGaussianBlur stdDeviation="0.9"/>
    </filter>
    <mask id="fading"><rect width="100%" height="100%" fill="url(#fade)"/></mask>
  </defs>
}

view Hills(ground: F64) {
  <ellipse class="far-hill" cx={@width * 0.8} cy={ground + 6.0} rx={@width * 0.5} ry="20"/>
  <ellipse class="near-hill" cx={@width * 0.12} cy={ground + 6.0} rx={@width * 0.42} ry="16"/>
}

// A deeper cloud lets less light through, so its underside is darker.
view Cloud(base: F64, top: F64) {
  puffs = cloud.puffs(@middle, @width * 0.6, base, top)

  <clipPath id="above-base"><rect width={@width} height={base}/></clipPath>
  <clipPath id="outline">
    for i, puff in puffs key i { <circle cx={puff.x} cy={puff.y} r={puff.radius}/> }
  </clipPath>
  <g class="cloud" filter="url(#billow)" clip-path="url(#above-base)">
    for i, puff in puffs key i {
      <circle cx={puff.x} cy={puff.y} r={puff.radius} fill="url(#puff)"/>
    }
    <rect
      y={top}
      width={@width}
      height={base - top + 12.0}
      fill="url(#underside)"
      opacity={((base - top) / 400.0).clamp(0.2, 0.85)}
      clip-path="url(#outline)"
    />
  </g>
}

view Tower(frame: Frame, base: Height, top: Height) {
  (base_y, top_y) = (frame.y(base), frame.y(top))

  for streak in -6..=6 {
    x = @middle + F64(streak) * @width / 28.0
    <line
      class="rain"
      x1={x}
      y1={base_y - F64(streak * streak % 7)}
      x2={x - 8.0}
      y2={frame.bottom()}
    />
  }
  if top >= storm_height {
    <path
      class="anvil"
      fill="url(#ice)"
      filter="url(#billow)"
      transform="translate({@middle} {top_y}) scale({@width / 250.0})"
      d="M-116 10 Q-70 -2 0 0 Q80 -2 124 7 Q116 22 100 30 Q72 48 62 96 L-62 96 Q-70 36 -116 10"
    />
    <path
      class="lightning"
      transform="translate({@middle + @width * 0.14} {base_y}) scale({@width / 250.0} {(frame.bottom() - base_y) / 100.0})"
      d="M0 0 L-12 44 L-4 42 L-14 100 L5 32 L-4 34 L7 0"
    />
  }
  <Cloud base={base_y} top={top_y}/>
}
