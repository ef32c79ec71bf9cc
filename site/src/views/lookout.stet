// The drill's screen.
import icons { Icon }
import ../drill
import ../rules/watch
import ../words
import ./debrief { Debrief }
import ./helm { ActionPicker, ModeChoice }
import ./picker { VesselPicker }
import ./recap { Recap }
import ./sea { Sea }
import ./turntable { Turntable }

pub view Lookout() {
  if drill.current.stage == :over {
    <Recap attempts={drill.current.attempts} decisions={drill.current.decisions}/>
  } else {
    <div class="bridge">
      <Porthole/>
      if drill.current.stage is :dawn(attempt) {
        <Debrief attempt={attempt} decision={drill.current.decisions[drill.current.bell() - 1]}/>
      } else {
        <AnswerForm/>
      }
    </div>
  }
}

view Porthole() {
  live truth = drill.current.revealed()?.truth

  <div class="window">
    <Sea dots={drill.current.dots()} revealed={@truth} is_centered={@truth is none}/>
    <div class="window-top"><Bells/></div>
    <p class="caption">
      if @truth is some(truth) {
        "{truth.vessel.label}, {words.pointing(truth.heading)}"
      } else if drill.meeting is some(meeting) {
        "Lights to the north, {words.lying(meeting.place)}."
      } else {
        "Lights to the north. What is she?"
      }
    </p>
  </div>
}

view Bells() {
  <p class="bell-count">"Sighting {drill.current.bell()} of {watch.length}"</p>
  <ol class="bells" aria-label="This watch">
    for i in 0..watch.length {
      match drill.current.attempts.get(i) {
        some(attempt) if attempt.is_right() => <li class="right" aria-label="Right">
          <Icon name={icons.check}/>
        </li>
        some(_) => <li class="wrong" aria-label="Missed"><Icon name={icons.x}/></li>
        none => <li class.now={i + 1 == drill.current.bell()} aria-label="To come"></li>
      }
    }
  </ol>
}

view AnswerForm() {
  live needs_action = drill.meeting is not none and drill.action is none

  <form class="console" class.at-the-helm={drill.meeting is not none} on.submit={drill.call_dawn()}>
    <ModeChoice/>
    <VesselPicker legend="Name her type" chosen={drill.vessel} on.choose={drill.name(value)}/>
    <div>
      <h2 class="prompt">"Turn the model to her heading"</h2>
      <p class="hint muted">"Drag it round. Any reading that fits the lights counts."</p>
      <Turntable
        vessel={drill.vessel}
        heading={drill.heading}
        is_lit={false}
        on.turn={drill.turn(value)}
        on.enter={drill.call_dawn()}
      />
    </div>
    if drill.meeting is some(meeting) {
      <ActionPicker meeting={meeting} chosen={drill.action} on.choose={drill.steer(value)}/>
    }
    <div class="onward">
      <button class="primary" disabled={drill.vessel is none or @needs_action}>
        if drill.vessel is none {
          "Name a type first"
        } else if @needs_action {
          "Choose an action first"
        } else {
          <Icon name={icons.sunrise}/>
          "Bring the dawn"
        }
      </button>
    </div>
  </form>
}
