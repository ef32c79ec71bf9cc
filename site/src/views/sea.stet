// The view from the student's own boat.
import ../models/camera { Camera }
import ../models/shipyard
import ../rules/sighting { Dot, Reading }
import ./lights { Lights }
import ./model_view { Shapes }

// How far the waterline is below the middle of the picture, by daylight.
const waterline = 72.0

// Until a vessel is `revealed` it's night, with no horizon, star or reflection, and the hull
// isn't in the page at all. If `is_centered`, the dots are in the middle of the picture, so that
// their height gives nothing away. The view box holds every lamp and hull, and the sky and the
// water spill out of it.
pub view Sea(dots: List<Dot>, revealed: Reading?, is_centered: Bool = false) {
  live middle = if is_centered { lights.middle_of(dots) } else { (0.0, -waterline) }
  live lights_seen = sighting.pattern_of(dots).words()

  <svg
    class="sea"
    class.gliding={revealed is not none}
    viewBox="-160 -80 320 160"
    role="img"
    aria-label={
      if revealed is some(reading) {
        "{reading.vessel.label} at dawn, showing {@lights_seen}"
      } else {
        "In the dark: {@lights_seen}"
      }
    }
  >
    <g class="world" style.translate="{-@middle.0}px {-@middle.1}px">
      if revealed is some(reading) { <Daylight reading={reading}/> }
      <Lights dots={dots}/>
    </g>
  </svg>
}

view Daylight(reading: Reading) {
  live shapes = Camera { heading: F64(reading.heading) }.shapes(shipyard.model_of(reading.vessel))

  <g class="daylight">
    <Backdrop/>
    <g class="reflection" transform="scale(1 -0.62)"><Shapes shapes={@shapes}/></g>
    <rect x="-900" y="0" width="1800" height="900" fill="url(#depths)"/>
    <Ripples/>
    <g class="hull"><Shapes shapes={@shapes}/></g>
  </g>
}

// This is far larger than the view box, so that it fills a window of any shape.
view Backdrop() {
  <rect x="-900" y="-900" width="1800" height="889" fill="url(#sky)"/>
  <ellipse cx="160" cy="-12" rx="190" ry="95" fill="url(#sunrise)"/>
  <path
    class="cloud"
    d="M -230 -104 h 120 M -170 -96 h 95 M 70 -132 h 130 M 110 -70 h 110 M 40 -124 h 70"
  />
  <path
    class="coast"
    d="M -900 -11 V -26 H -300 L -240 -34 L -190 -24 L -158 -29 L -126 -19 L -104 -21 L -66 -11 Z"
  />
  <rect x="-900" y="-12" width="1800" height="900" fill="url(#water)"/>
}

// The strides are prime, which scatters the ripples without any random numbers.
view Ripples() {
  <g class="ripples">
    for i in 0..70 {
      depth = F64(i * 37 % 70) / 70.0
      <path d="M {i * 113 % 560 - 290} {-8.0 + 85.0 * depth * depth} h {8.0 + 26.0 * depth}"/>
    }
  </g>
}

// The page draws these once, inside an <svg>, and every picture of the dawn refers to them.
pub view DawnGradients() {
  <defs>
    <linearGradient id="sky" gradientUnits="userSpaceOnUse" x1="0" y1="-230" x2="0" y2="-12">
      <stop offset="0" stop-color="#16264f"/>
      <stop offset="0.45" stop-color="#4b5590"/>
      <stop offset="0.78" stop-color="#c9839a"/>
      <stop offset="1" stop-color="#ffc48f"/>
    </linearGradient>
    <linearGradient id="water" gradientUnits="userSpaceOnUse" x1="0" y1="-12" x2="0" y2="70">
      <stop offset="0" stop-color="#d99c92"/>
      <stop offset="0.25" stop-color="#6d6c9c"/>
      <stop offset="1" stop-color="#22365f"/>
    </linearGradient>
    <linearGradient id="depths" gradientUnits="userSpaceOnUse" x1="0" y1="0" x2="0" y2="85">
      <stop offset="0" stop-color="#1b2c50" stop-opacity="0"/>
      <stop offset="1" stop-color="#14233f"/>
    </linearGradient>
    <radialGradient id="sunrise">
      <stop offset="0" stop-color="#fff0c2"/>
      <stop offset="0.25" stop-color="#ffd08a" stop-opacity="0.6"/>
      <stop offset="1" stop-color="#ffb07a" stop-opacity="0"/>
    </radialGradient>
  </defs>
}
