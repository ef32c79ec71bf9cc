import ./rules/fleet { Vessel }
import ./views/picker { VesselPicker }

view Page() {
  var vessel = Vessel.motorboat

  <main class="dark">
    <h1>"Boat Lights After Dark"</h1>
    <VesselPicker legend="The fleet" chosen={@vessel} on.choose={@vessel = value}/>
  </main>
}
