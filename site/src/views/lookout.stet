// The drill's screen.
import icons { Icon }
import ../drill
import ../rules/watch
import ../words
import ./debrief { Debrief }
import ./picker { VesselPicker }
import ./sea { Sea }
import ./turntable { Turntable }

pub view Lookout() {
  live is_night = drill.current.stage == :night

  <div class="bridge">
    <div class="window">
      <Sea reading={drill.current.question.truth} is_dawn={not @is_night} is_centered={@is_night}/>
      <div class="window-top"><Bells/></div>
      if @is_night {
        <p class="caption">"Lights to the north. What is she, and which way is she heading?"</p>
      } else {
        truth = drill.current.question.truth
        <p class="caption">"{truth.vessel.label}, {words.pointing(truth.heading)}"</p>
      }
    </div>
    match drill.current.stage {
      :night => <AnswerForm/>
      :dawn(attempt) => <Debrief attempt={attempt}/>
      :over => <button autofocus on.click={drill.move_on()}>"Stand another watch"</button>
    }
  </div>
}

view Bells() {
  <p class="bell-count">"Sighting {drill.current.bell()} of {watch.length}"</p>
  <ol class="bells" aria-label="This watch">
    for i in 0..watch.length {
      match drill.current.attempts.get(i) {
        some(attempt) if attempt.is_right() => <li class="right" aria-label="Right">
          <Icon name={icons.check}/>
        </li>
        some(_) => <li class="wrong" aria-label="Missed"><Icon name={icons.x}/></li>
        none => <li class.now={i + 1 == drill.current.bell()} aria-label="To come"></li>
      }
    }
  </ol>
}

view AnswerForm() {
  <form class="console" on.submit={drill.call_dawn()}>
    <VesselPicker legend="Name her type" chosen={drill.vessel} on.choose={drill.name(value)}/>
    <div>
      <h2 class="prompt">"Turn the model to her heading"</h2>
      <p class="hint muted">"Drag it round. Any reading that fits the lights counts."</p>
      <Turntable
        vessel={drill.vessel}
        heading={drill.heading}
        is_lit={false}
        on.turn={drill.turn(value)}
      />
    </div>
    <div class="onward">
      <button class="primary" disabled={drill.vessel is none}>
        if drill.vessel is none {
          "Name a type first"
        } else {
          <Icon name={icons.sunrise}/>
          "Bring the dawn"
        }
      </button>
    </div>
  </form>
}
