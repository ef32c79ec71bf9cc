// The screen on which to look a vessel over, with nothing to answer.
import ../rules/compass { Heading }
import ../rules/fleet { Vessel }
import ../rules/sighting { Reading }
import ./picker { VesselPicker }
import ./sea { Sea }
import ./turntable { Turntable }

var vessel = Vessel.motorboat
var heading: Heading = 130
var is_dawn = true

live reading = Reading { vessel: @vessel, heading: @heading }

pub view Study() {
  <div class="bridge">
    <div class="window">
      <Sea reading={@reading} is_dawn={@is_dawn}/>
      <div class="window-top">
        <label class="toggle">
          <input type="checkbox" role="switch" checked={edit @is_dawn}/>
          "Daylight"
        </label>
      </div>
      <p class="caption">"You see {@reading.pattern().words()}."</p>
    </div>
    <div class="console">
      <VesselPicker legend="Choose a vessel" chosen={@vessel} on.choose={@vessel = value}/>
      <Turntable vessel={@vessel} heading={@heading} is_lit={true} on.turn={@heading = value}/>
    </div>
  </div>
}
