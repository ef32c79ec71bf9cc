import ../models/camera { Camera }
import ../models/shipyard
import ../rules/fleet { Vessel }
import ./model_view { Shapes }

// A tile for each vessel, of which one can be chosen, unless it's crossed out.
pub view VesselPicker(
  legend: Str,
  chosen: Vessel?,
  crossed_out: List<Vessel> = [],
  on.choose: Vessel,
) {
  <fieldset>
    <legend>
      {legend}
      if chosen is some(vessel) { <small>{vessel.activity}</small> }
    </legend>
    <div class="tiles">
      for vessel in Vessel.all {
        is_crossed_out = crossed_out.has(vessel)
        <label class.crossed-out={is_crossed_out}>
          <input
            type="radio"
            name="vessel"
            checked={chosen == vessel}
            disabled={is_crossed_out}
            on.change={on.choose(vessel)}
          />
          <Portrait vessel={vessel}/>
          {vessel.label}
          if is_crossed_out { <span class="sr-only">"(crossed out)"</span> }
        </label>
      }
    </div>
  </fieldset>
}

view Portrait(vessel: Vessel) {
  <svg viewBox="-134 -156 268 176" aria-hidden="true">
    <Shapes shapes={Camera { heading: 112.0, tilt: 8.0 }.shapes(shipyard.model_of(vessel))}/>
  </svg>
}
