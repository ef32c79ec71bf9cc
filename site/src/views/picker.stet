import ../models/camera { Camera }
import ../models/shipyard
import ../rules/fleet { Vessel }
import ./model_view { Shapes }

// A tile for each vessel, of which one can be chosen.
pub view VesselPicker(legend: Str, chosen: Vessel?, on.choose: Vessel) {
  <fieldset>
    <legend>
      {legend}
      if chosen is some(vessel) { <small>{vessel.activity}</small> }
    </legend>
    <div class="tiles">
      for vessel in Vessel.all {
        <label>
          <input
            type="radio"
            name="vessel"
            checked={chosen == vessel}
            on.change={on.choose(vessel)}
          />
          <Portrait vessel={vessel}/>
          {vessel.label}
        </label>
      }
    </div>
  </fieldset>
}

view Portrait(vessel: Vessel) {
  <svg viewBox="-134 -156 268 176" aria-hidden="true">
    <Shapes shapes={Camera { heading: 112.0, tilt: 8.0 }.shapes(shipyard.model_of(vessel))}/>
  </svg>
}
