// Draws the dots that the rules give. Every lamp has the same size and brightness, so that nothing
// but its color and place says what it is.
import ../rules/attempts { Attempt }
import ../rules/fleet { LampSet }
import ../rules/lamps { Color }
import ../rules/sighting { Dot, Reading }
import ../saved

pub fn x_of(dot: Dot) -> F64 { F64(dot.right) / 1000.0 }
pub fn y_of(dot: Dot) -> F64 { -F64(dot.height) }

// The middle of the box that holds the dots, of which there's always at least one.
pub fn middle_of(dots: [Dot]) -> (F64, F64) { (midway(dots.map(x_of)), midway(dots.map(y_of))) }

fn midway(places: [F64]) -> F64 { ((places.min() else 0.0) + (places.max() else 0.0)) / 2.0 }

pub view Lights(dots: List<Dot>) {
  for i, dot in dots key i {
    <g class="lamp lamp-{dot.color.name}" transform="translate({x_of(dot)} {y_of(dot)})">
      <circle class="halo" r="15"/>
      <circle class="bulb" r="2.5"/>
      <Letter color={dot.color}/>
    </g>
  }
}

// The initial of a lamp that's at the origin, if she has asked for letters.
pub view Letter(color: Color) {
  if saved.has_letters {
    // A green lamp may have a red one close on its right.
    <text class="letter" class.on-left={color == :green}>{color.name[..1].upper_ascii()}</text>
  }
}

// The page draws these once, inside an <svg>, and every lamp refers to them.
pub view Glows() {
  <defs>
    for color in Color.all {
      <radialGradient id="glow-{color.name}" class="lamp-{color.name}">
        <stop offset="0.14" stop-opacity="0.7"/>
        <stop offset="0.32" stop-opacity="0.25"/>
        <stop offset="0.6" stop-opacity="0.07"/>
        <stop offset="1" stop-opacity="0"/>
      </radialGradient>
    }
  </defs>
}

// A small picture of some lights, with the words for them.
pub view Swatch(title: Str, reading: Reading, lamp_set: LampSet = :usual) {
  live dots = reading.dots(lamp_set: lamp_set)
  live middle = middle_of(@dots)

  <figure class="swatch">
    <svg viewBox="{@middle.0 - 140.0} {@middle.1 - 72.0} 280 144" aria-hidden="true">
      <Lights dots={@dots}/>
    </svg>
    <figcaption><small>{title}</small>" "{sighting.pattern_of(@dots).words()}</figcaption>
  </figure>
}

// The lights that were misread, beside those of the answer that was given.
pub view MissPictures(miss: Attempt) {
  <div class="pair">
    <Swatch title="You saw" reading={miss.truth}/>
    <Swatch title="Your answer would show" reading={miss.answer} lamp_set={miss.lamp_set()}/>
  </div>
}
