import site
import widgets/dialog
import widgets/tabs
import ./screens { Screen }
import ./views/lights { Glows }
import ./views/logbook_screen { LogbookScreen }
import ./views/lookout { Lookout }
import ./views/sea { DawnGradients }
import ./views/study { Study }

const config = site.Config { base: "./" }

view Page() {
  <div class="page dark">
    <header class="masthead">
      <h1>"Boat Lights " <em>"After Dark"</em></h1>
      <tabs.Tabs
        id="screens"
        aria-label="Screens"
        items={Screen.all}
        selected={screens.current}
        on.select={screens.show(value)}
      >
        view label(screen) { {screen.label} }
      </tabs.Tabs>
    </header>
    <main>
      <tabs.Panel id="screens">
        match screens.current {
          :drill => <Lookout/>
          :study => <Study/>
          :logbook => <LogbookScreen/>
        }
      </tabs.Panel>
    </main>
    <dialog.ConfirmDialog/>
    <svg class="gradients" aria-hidden="true"><Glows/><DawnGradients/></svg>
  </div>
}
