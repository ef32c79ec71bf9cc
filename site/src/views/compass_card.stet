// A model on a compass card, with the viewer at the near edge.
import ../dial
import ../models/camera { Camera }
import ../models/shipyard
import ../models/solids
import ../models/yachts
import ../rules/compass { Heading }
import ../rules/fleet { LampSet, Vessel }
import ../rules/lamps { Lamp }
import ./lights { Letter }
import ./model_view { Shapes }

// The children are drawn flat on the card, as if from above, with north up.
pub view CompassCard(
  vessel: Vessel?,
  heading: Heading,
  is_lit: Bool,
  lamp_set: LampSet = :usual,
  children: view() = view() {},
) {
  live model = if vessel is some(named) {
    shipyard.model_of(named, lamp_set: lamp_set)
  } else {
    yachts.bare_hull()
  }

  live lamps = if is_lit and vessel is some(named) {
    named.lamps(lamp_set: lamp_set)
  } else {
    List<Lamp>()
  }

  live viewpoint = Camera { heading: F64(heading), tilt: dial.tilt }

  // The outer picture has no view box, so "YOU" keeps its size however small the card is.
  <svg class="compass-card" style.aspect-ratio="{dial.width / dial.height}" aria-hidden="true">
    <svg viewBox="{dial.left} {dial.top} {dial.width} {dial.height}">
      <g transform="scale(1 {dial.squash()})">
        <Card/>
        children()
        <g class="bow" transform="rotate({heading})">
          <Arcs lamps={@lamps} heading={heading}/>
          <path class="course" d="M 0 0 V {-dial.radius}"/>
          <path class="arrow" d="M 0 {-dial.radius - 26.0} l 15 32 l -15 -8 l -15 8 Z"/>
        </g>
      </g>
      <Shapes shapes={@viewpoint.shapes(@model)}/>
      for i, lamp in @lamps.filter(it => it.is_seen(heading)) key i {
        (x, y) =
          @viewpoint.place(solids.at(F64(lamp.forward), F64(lamp.starboard), F64(lamp.height)))
        <circle class="model-lamp lamp-{lamp.color.name}" cx={x} cy={y} r="3.6"/>
        <g transform="translate({x} {y})"><Letter color={lamp.color}/></g>
      }
    </svg>
    <text class="you" x="50%" y="98%">"▲ YOU"</text>
  </svg>
}

view Card() {
  <circle class="edge" cy="12" r={dial.radius}/>
  <circle class="face" r={dial.radius}/>
  for degrees in 0..360 by 15 {
    length = if degrees % 45 == 0 { 13.0 } else { 6.0 }
    <path class="tick" d="M 0 {-dial.radius} v {length}" transform="rotate({degrees})"/>
  }
  <path class="line-of-sight" d="M 0 0 V {dial.radius}"/>
}

// The sidelights and the sternlight share out the card, and the lamps above them are rings on it.
view Arcs(lamps: List<Lamp>, heading: Heading) {
  for i, lamp in lamps key i {
    (start, sweep) = (F64(lamp.arc.start) / 10.0, F64(lamp.arc.width) / 10.0)
    is_aloft = lamp.arc is :masthead | :all_round
    <path
      class="arc lamp-{lamp.color.name}"
      class.ring={is_aloft}
      class.seen={lamp.is_seen(heading)}
      d={
        if is_aloft {
          dial.arc(start, sweep, 142.0 - 8.0 * F64(i))
        } else {
          dial.wedge(start, sweep, 126.0)
        }
      }
    />
  }
}
