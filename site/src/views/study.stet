// The screen on which to look a vessel over, with nothing to answer.
import ../rules/compass { Heading }
import ../rules/fleet { Vessel }
import ../rules/sighting { Reading }
import ../screens
import ../words
import ./picker { VesselPicker }
import ./sea { Sea }
import ./turntable { Turntable }

var vessel = Vessel.motorboat
var heading: Heading = 130
var is_dawn = true

live reading = Reading { vessel: @vessel, heading: @heading }

pub fn choose(chosen: Vessel) { @vessel = chosen }

pub fn look_over(shown: Reading) {
  @vessel = shown.vessel
  @heading = shown.heading
  @is_dawn = true
  screens.show(:study)
  Window.focus("turntable")
}

pub view Study() {
  <div class="bridge">
    <div class="window">
      <Sea dots={@reading.dots()} revealed={if @is_dawn { @reading } else { none }}/>
      <div class="window-top">
        <label class="toggle">
          <input type="checkbox" role="switch" checked={edit @is_dawn}/>
          "Daylight"
        </label>
      </div>
      <p class="caption">"You see {@reading.pattern().words()}."</p>
    </div>
    <div class="console">
      <VesselPicker legend="Choose a vessel" chosen={@vessel} on.choose={choose(value)}/>
      <Turntable vessel={@vessel} heading={@heading} is_lit={true} on.turn={@heading = value}/>
      <LampList/>
      <p class="reminder">{words.reminder(@vessel)}</p>
    </div>
  </div>
}

view LampList() {
  <div>
    <h3>"Her lamps, under Rule {@vessel.rule}"</h3>
    <ul class="facts">
      for i, lamp in @vessel.lamps() key i {
        is_seen = lamp.is_seen(@heading)
        <li class="lamp-{lamp.color.name}" class.muted={not is_seen}>
          <span class="bulb" class.seen={is_seen}></span>
          <span>"{lamp.arc.label}, {lamp.color.name}, {F64(lamp.arc.width) / 10.0}°"</span>
          " "
          <span>
            if is_seen { "in sight" } else { "hidden" }
          </span>
        </li>
      }
    </ul>
  </div>
}
