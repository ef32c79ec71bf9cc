import icons { Icon }
import site
import widgets/dialog
import widgets/tabs
import ./commands
import ./drill
import ./rules/watch { Watch }
import ./saved
import ./screens { Screen }
import ./views/help { Help }
import ./views/lights { Glows }
import ./views/logbook_screen { LogbookScreen }
import ./views/lookout { Lookout }
import ./views/sea { DawnGradients }
import ./views/study { Study }
import ./words

const config = site.Config { base: "./" }

// Whichever handler does it, the logbook is cleared only after she has said yes, and it's given
// only an answer that the watch has just taken.
claim before saved.clear() { dialog.confirm returned true }

claim before saved.record(entry) {
  any Watch.answer returned taken { taken == entry }
}

claim never uses Storage.set except [saved.clear, saved.record, saved.set_letters, saved.set_mode]

// Answering gives out the vessel, so nothing may try an answer on a copy of the watch to peek.
claim never uses Watch.answer except [drill.call_dawn]

// On a phone she scrolls down to answer, and what comes next is read from the top.
task return_to_top {
  restart on drill.current.stage, screens.current

  await next_draw()
  Window.scroll_to("top")
}

view Page() {
  <div id="top" class="page dark" on.keydown={commands.press(event)}>
    <header class="masthead">
      <h1>"Boat Lights " <em>"After Dark"</em></h1>
      <tabs.Tabs
        id="screens"
        aria-label="Screens"
        items={Screen.all}
        selected={screens.current}
        on.select={screens.show(value)}
      >
        view label(screen) { {screen.label} }
      </tabs.Tabs>
      <button class="ghost ask" aria-label="How it works" on.click={screens.show_help(true)}>
        <Icon name={icons.circle_help}/>
        <span class="wide-only">"How it works"</span>
      </button>
    </header>
    if saved.has_failed {
      <Notice
        text="Your changes couldn't be saved on this device."
        on.dismiss={saved.dismiss_failure()}
      />
    }
    if saved.loss is some(loss) {
      <Notice text={words.what_was_lost(loss)} on.dismiss={saved.dismiss_loss()}/>
    }
    <main>
      <tabs.Panel id="screens">
        match screens.current {
          :drill => <Lookout/>
          :study => <Study/>
          :logbook => <LogbookScreen/>
        }
      </tabs.Panel>
    </main>
    if screens.is_help_open { <Help on.close={screens.show_help(false)}/> }
    <dialog.ConfirmDialog/>
    <svg class="gradients" aria-hidden="true"><Glows/><DawnGradients/></svg>
  </div>
}

view Notice(text: Str, on.dismiss) {
  <div class="notice alert warning" role="alert">
    <p>{text}</p>
    <button class="ghost small" on.click={on.dismiss()}>"Dismiss"</button>
  </div>
}
