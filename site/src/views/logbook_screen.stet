// What the drill has learned about the student.
import fields
import icons { Icon }
import extra/data_table
import widgets/dialog
import ../drill
import ../rules/fleet { Vessel }
import ../rules/logbook
import ../rules/open_meetings
import ../rules/tallies
import ../saved
import ../screens
import ../words
import ./lights { MissPictures, Swatch }
import ./plan { Plan }
import ./rose { Rose }

pub view LogbookScreen() {
  live percent = tallies.overall(saved.attempts).percent_right()
  live has_steered = not saved.decisions.is_empty() or not saved.open_meetings.open.is_empty()

  <div class="report">
    // An old miss may be all that could be read of a damaged logbook.
    if not saved.attempts.is_empty() or not saved.open_troubles.open.is_empty() or @has_steered {
      <dl class="stats" class.four={@has_steered}>
        <div><dt>"Sightings"</dt><dd>"{saved.attempts.size}"</dd></div>
        <div><dt>"Read right"</dt><dd>{@percent.map(it => "{it}%") else "–"}</dd></div>
        <div><dt>"To master"</dt><dd>"{saved.open_troubles.open.size}"</dd></div>
        if @has_steered {
          <div>
            <dt>"Actions right"</dt><dd>{words.score(tallies.of_actions(saved.decisions))}</dd>
          </div>
        }
      </dl>
      <div class="confusions">
        <div>
          <h2>"Angles"</h2>
          <p class="muted">
            "Headings that you got right, by which side of a vessel under way you saw."
          </p>
          <Rose attempts={saved.attempts}/>
        </div>
        <div>
          <h2>"Types"</h2>
          <TypeTable/>
        </div>
      </div>
      <TroubleList/>
      if @has_steered { <MeetingList/> }
      <footer>
        <p class="muted">"Your last {logbook.capacity} answers are kept, in this browser only."</p>
        <button on.click={await start_afresh()}>"Clear the logbook"</button>
      </footer>
    } else {
      <div class="empty">
        <Icon name={icons.book_open}/>
        <h2>"Nothing logged yet"</h2>
        <p>"Read a few lights, and this will show which types and angles you confuse."</p>
        <button class="primary" on.click={screens.show(:drill)}>"Go on watch"</button>
      </div>
    }
  </div>
}

fn start_afresh() {
  is_sure = await dialog.confirm(
    "Clear the logbook?",
    detail: "The drill will forget your answers and your mistakes, and start a new watch.",
    accept: "Clear it",
    is_destructive: true,
  )

  if is_sure { drill.start_afresh() }
}

data TypeRow { vessel: Text, seen: Int, right: Int, taken_for: Text }
TypeRow is fields.Fields

fn row_for(vessel: Vessel) -> TypeRow {
  tally = tallies.by_vessel(saved.attempts, vessel)
  names =
    tallies.taken_for(saved.attempts, vessel).map(((named, count)) => "{named.label} ×{count}")
  TypeRow {
    vessel: vessel.label,
    seen: tally.seen,
    right: tally.right(),
    taken_for: names.join(", "),
  }
}

view TypeTable() {
  live rows = Vessel.all.map(vessel => row_for(vessel))
  live columns = [
    data_table.column("vessel", "Vessel"),
    data_table.column("seen", "Seen", numeric: true),
    data_table.column("right", "Right", numeric: true),
    data_table.column("taken_for", "Mistaken for", sortable: false, cell_class: "wrapping"),
  ]
  live table = data_table.table(@rows, row => row.vessel, @columns)

  <data_table.Table table={@table} label="Types" cards={false}/>
}

view TroubleList() {
  live are_meetings_due = not open_meetings.due(saved.open_meetings, saved.mode.boat).is_empty()

  <div>
    <h2>"Patterns to master"</h2>
    <p class="muted">
      if saved.open_troubles.open.is_empty() {
        "There are none."
        if not @are_meetings_due { " New questions come from the whole fleet." }
      } else if @are_meetings_due {
        "The newest of these share the reviews with your open meetings."
      } else {
        "Most questions come from the newest of these, their lookalikes and their angles."
      }
    </p>
    <ul class="troubles">
      for trouble in saved.open_troubles.open.reversed() key trouble.pattern().words() {
        <li>
          <p class="mix-up">
            <b>{words.label_and_heading(trouble.miss.truth)}</b>
            ", taken for {words.vessel_on_heading(trouble.miss.answer)}"
          </p>
          <MissPictures miss={trouble.miss}/>
          <p class="owed">"Read it right {trouble.owed.with_noun("more time", "more times")}"</p>
        </li>
      }
    </ul>
  </div>
}

view MeetingList() {
  <div>
    <h2>"Open meetings"</h2>
    <p class="muted">
      if saved.open_meetings.open.is_empty() {
        "There are none."
      } else {
        "The five newest for the boat that you choose will come back, and the rest wait."
      }
    </p>
    <ul class="troubles meetings">
      for open in saved.open_meetings.open.reversed()
          key "{open.meeting().lights.words()} {words.situation(open.meeting())}" {
        <li>
          <p>{words.situation(open.meeting())}</p>
          <div class="scene">
            <Plan meeting={open.meeting()}/>
            <Swatch title="You saw" reading={open.mistake.truth}/>
          </div>
          <p>{words.action_taken(open.mistake)}</p>
          <p class="owed">
            "Take the right action {open.owed.with_noun("more time", "more times")}"
          </p>
        </li>
      }
    </ul>
  </div>
}
