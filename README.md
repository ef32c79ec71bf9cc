# Boat Lights After Dark

This page is a drill in reading other boats from their lights alone, made for a marina's evening
class. You see a few colored dots in the dark, and say what the vessel is and which way she's
heading. Dawn then reveals her hull, and later questions come back to what you got wrong. It runs in
the browser, with no server.

In this README, as on the page, "you" are the student and "she" is the vessel that's out there.

## Answer your first sighting

The page is written in Stet, and needs that and Node 22.15 or later. Stet's pages are experimental,
and this one has been tried only in Chromium. Run this in the project's top folder:

    stet run

1. Open http://127.0.0.1:8080. On a first visit, you always see two white lights over a green one.
2. Press 4, which names her a ship. You could click the tile "Ship" instead.
3. Hold Shift and press the right arrow twice, which turns the model to 090°. You could also drag it.
4. Press Enter, or click "Bring the dawn".

Dawn reveals her hull, and gives this verdict:

> **Well read**
>
> She was a ship on 130°. You said a ship on 090°, which shows the same pattern.

You were 40° out and still right, since her lights couldn't have told you more.

## The three screens

- **"Drill"** asks eight sightings, which make a watch. The keys 1 to 8 name a type, the arrows turn
  the model, and Enter answers. If you choose "Under power" or "Under sail", you also say what you'd
  do about her, by the keys G, S and B if you like. If you're stuck, press "Hint" or the key H.
- **"Study the fleet"** lets you turn any of the eight vessels by day or night, and watch her arcs
  sweep past.
- **"Logbook"** shows the types and angles that you confuse, and the patterns and meetings that will
  come back.

The button "How it works" opens the help. That has a switch that puts a letter beside each lamp, in
case you can't tell red from green.

## The rules

### The lights

**A lamp appears only when you're within its arc.** The night shows nothing of a vessel but her
dots, and dawn shows the hull that carries them. Hulls and sails never hide a lamp.

- You always look north, and headings come in steps of 5°. Both sidelights show only at 180°, to
  which a drag snaps.
- Each vessel has her usual lamps, from Rules 21 to 30 of the international collision regulations.
  Questions, the model at night, "Study the fleet" and the descriptions above the tiles keep to
  those.
- Four vessels also have a second set. The sailboat may add red over green, and the schooner may
  leave it off. The motorboat may add a second masthead light, and the anchored boat may show two
  anchor lights, the higher at her bow. The ship and the anchored ship must show both of theirs. The
  Rules' other options, such as those for the smallest boats, aren't accepted.

### Marking a reading

A *reading* is a type and a heading. A *pattern* is the colors from the top down, and whether the
lowest two are side by side. For two white lights alone, it's also which side the higher is on.

**Every reading that makes the pattern, with either set of lamps, is accepted, and dawn lists exactly
those.** So an ambiguous view, such as a lone white light, never counts against a valid reading.
**With a sidelight in sight, an answer that crosses the wrong way is never accepted.**

- Spacing is never judged, since you don't know how large or far off she is.
- From astern, the side on which her sternlight lies isn't judged. At a distance you couldn't tell,
  and you keep clear either way.
- If your type makes the pattern only with its second set, dawn says so. Your model and "Your answer
  would show" then carry those lamps, even when your heading was wrong, and so does the logbook's
  picture of that answer.
- You've misjudged the angle if your heading would show other sidelights than you saw, whatever type
  you named. That isn't asked of a vessel at anchor, or when you take a lone white light for one.

### Taking the helm

The drill remembers your choice of "Lights only", "Under power" or "Under sail". With the last two,
each sighting is a *meeting*, which is the pattern, your boat, where the lights lie and any wind.
You still look north, at the lights, so it's your own boat that points elsewhere. The plan draws it
bow up.

A green sidelight alone lies on your port bow, and a red one on your starboard bow. Both together
lie dead ahead two times in three, and else dead astern. With no sidelight, she's dead ahead. Under
sail the wind is on your beam, on the lights' side, or on a random side if they're ahead or astern.

Dawn waits until you've chosen an action. The first line that applies gives the right one:

1. If she's astern and overtaking, stand on (Rule 13).
2. If no sidelight shows, give way. You're overtaking (Rule 13), or she's at anchor.
3. If she's trawling, give way (Rule 18).
4. If power meets sail, power gives way and sail stands on (Rule 18). A pilot boat counts as power.
5. If you're both under power and she's dead ahead, both turn to starboard (Rule 14). Give way if
   she's on your starboard bow, and stand on if she's on your port bow (Rule 15).
6. If you're both under sail, give way with the wind to port, and stand on with it to starboard
   (Rule 12).

**Neither a meeting nor its right action depends on which of the fitting vessels or headings is out
there,** and you're never told to stand on where any of them would have you give way. **The action
is marked apart from the reading,** so a wrong one never counts against a valid reading.

- With no sidelight, dawn gives just the reasons that fit the lights. Two anchor lights can't mean
  that you're overtaking, so there it cites Rule 30, which prescribes them.
- A watch with a wrong action isn't called clean, though its bells and its score of readings stand.
- Changing boats at night keeps the wind's side and your half-made answer, with its action. A
  browser's tabs share the choice, so changing it in one does the same in the others.

### Hints

At night, in any boat, a hint crosses out four types at random. **It never crosses out her real
type, or any other that can show the lights,** on any heading and with either set of lamps. Five
types fit a lone white light, so there it crosses out three, and still counts as a hint.

**A sighting takes one hint, and each new watch has two. Taking one changes no mark, and nothing in
the logbook.** Hints aren't saved. Only a watch's end counts them, and it can still be called clean.

- The types that are crossed out can't be chosen until the next night. If you had chosen one, you now
  have no type, but your heading and your action stay.
- If you pressed H, the focus goes to the model, as it does for the other keys. If you used the
  button, which is then disabled, it goes to your tile, or else to the first that's left.

### Reviews

**Later questions cluster around the patterns, lookalikes, angles and meetings that you got wrong.**

- A miss opens its pattern, and a wrong action opens its meeting. Either stays open until you've got
  that same pattern or meeting right twice, whether or not it was asked as a review. Another mistake
  there makes it two again, and makes it the newest.
- The five newest open patterns are reviewed, and so are the five newest open meetings for the boat
  that you've chosen. While there are any, about two questions in three are reviews, shared evenly
  when there are both kinds.
- The review of a miss is the pattern itself, your wrong answer with its usual lamps, or a vessel at
  the angle that you misjudged.
- The review of a meeting stops being one if you answer it in another boat, or on "Lights only".
- The lights that were just revealed are passed over, even after a reload. So straight after a lone
  miss, nearer one question in two is a review.

### The logbook

The logbook keeps your last 500 answers in the browser, and any older miss or meeting that's still
open. There's one logbook to a browser, so students who share one share their misses.

- A reload starts a new watch, and keeps the logbook. Clearing the logbook keeps your choice of boat.
- Saved answers are marked by today's rules, so one that fits now is no longer a miss.
- "Actions right" counts those of the last 500 answers. The logbook leaves it out, with the list of
  meetings, while it has no action and no open meeting.

**A damaged answer never costs you a sound one, and a damaged action or meeting costs only itself.**
Readings, actions and open meetings are saved apart, so damage to one kind leaves the other two.

- A damaged logbook keeps each answer and action that can be read, in its order, and each older miss
  and open meeting that's sound. That's so even if the text was cut short or is no longer JSON. If
  nothing can be read, you start an empty logbook.
- An older miss or an open meeting isn't sound if it owes other than one or two, was never a mistake,
  or repeats an earlier one's pattern or meeting.
- A notice says that some or all of the logbook couldn't be read, each time that the page opens,
  until an answer has been saved. The damaged text is then set aside in the browser, and "Clear the
  logbook" removes it.

### Saving, and several tabs

**Every answer is either saved, or you're told at its dawn that it wasn't,** however often you've
dismissed that notice. **One tab's save never loses an answer that another has saved, or brings back
one that was cleared.** A browser has no lock on its storage, so that can't be kept for two tabs that
save within a few milliseconds of each other.

- Whenever there's room, your answer is saved, along with what other tabs have saved and any of this
  tab's answers that are still waiting. Clearing the logbook needs no room.
- Answers that are waiting last until a reload, or until another tab saves or clears the logbook.
  The tab then shows what's really saved.
- A tab learns of another only by a change in what's stored. So its waiting answers outlast a
  clearing that leaves storage as this tab last saw it. That takes a logbook with nothing saved, and
  either storage that's still full or a tab that was frozen.
- If your boat or the switch for letters can't be saved, you get the same notice. The choice lasts
  until a reload, or until another tab changes it.
- The notice stays until you dismiss it, or a save in this tab works. Saving a setting doesn't take
  it away while an answer is still waiting.

### Windows and colors

**In a window from 320×170 up, you're never asked to read lights that it can't show.** Each lamp on
the sea is at least 3 px across, with nothing over it. At night, at dawn and in "Study the fleet",
you can get the lamps and any hull in sight at once, and reach every control. You may have to scroll
down, but never sideways.

- In a window under 568 px wide and 360 px high, the title is hidden, and the sea scrolls away with
  the page.
- From 1280×600 up, all of the night's controls and the words about the meeting are in sight without
  scrolling. With a touch screen, that's from 1366×680 up. If such a window is under 760 px high, the
  controls take a wider column and the tiles a single row. A notice takes its room from the sea.
- The model's "YOU" is in 11 px type, however small the model is.
- In high-contrast colors, light or dark, the chosen tile has the system's highlight, and the bells
  and "YOU" are easy to read. The lamps keep their colors, and the sea stays dark.

## What's proved

These hold for every input. Apart from those about saving, they're about the rules' code, and not
the page that uses it. So it's only tested that the page hands the rules the type, heading, action
and boat that you chose, and that it draws and says what they answer.

- **The lights.** A lamp is among the dots just when you're within its arc, and the arcs are those
  of Rule 21. Both sidelights mean that she's coming straight at you, green alone that she's
  pointing to your right, and red alone to your left. On every heading, her colors from the top down
  match a table that was written from the Rules, and only her two sidelights are ever side by side.
  With her second set of lamps, she makes the same patterns as the vessel that usually carries them.
  Where the dots go from left to right is only tested, and that includes which side the higher
  anchor light is on.
- **Marking.** An answer is accepted just when it makes the pattern that you saw, with its usual
  lamps or its second set. So one that would draw the same dots is always accepted, any lone white
  light is as good as another, and one that would show other colors with both sets is refused. With
  a sidelight in sight, an accepted answer is the right type or one that may be lit like it, and
  never crosses the wrong way. "Not that type" means that it fits on no heading with either set.
- **Dawn.** Your answer is given the second set of lamps just when its type needs that to make the
  pattern. It then shows what you saw just when it was accepted. Dawn's list of readings is only
  tested, though for every pattern and every reading.
- **Meetings and actions.** Whichever fitting vessel and heading is out there, the lights and the
  wind lie as told above, and the only action accepted is the one that the six lines give for her.
  You're never told to stand on where Rules 12 to 18 have you keep clear, by a separate model of
  them that knows both headings and her tack. The Rule and the reason that dawn gives are only
  tested.
- **Misses and open meetings.** A miss leaves two right readings owed on its pattern, and a wrong
  action leaves two right actions owed in its meeting. Each right one takes one off. No other answer
  changes what's owed, even when it pushes an old one out of a full logbook. An accepted reading is
  never counted as a miss or a misjudged angle, whatever your action. If the vessel and your answer
  are both under way, the angle is misjudged just when their sidelights differ. That the logbook
  keeps the misses and the meetings in order of age is only tested.
- **Reviews.** The misses that are due are the last five of those open, and the meetings that are due
  are the last five for your boat. Each question is chosen by dice. While anything is due, two throws
  in three review one of those, and half go to each kind when there are both. A meeting comes back
  exactly. A miss comes back as the same vessel and pattern, as your wrong answer, or as any vessel
  under way at the misjudged angle, each within 20°. The lights that were just revealed are passed
  over unless every throw gives them. It's only tested that the page passes on what's due and throws
  fair dice, and how often the lights are astern or the wind to port.
- **Watches.** A watch takes one answer to each question, and ends after eight. It marks the reading
  by the dots that it gave out, and the action by the meeting that it gave out. Changing boats keeps
  the lights and where they lie. A watch doesn't give out the vessel until dawn, though a view could
  work her out from the dots, so what the night shows is only tested. So is that dawn waits for an
  action.
- **Hints.** A hint picks four different types, or all that don't fit the lights if those are fewer.
  It never picks her real type, or any other that fits, and it depends only on the pattern and on
  chance. You can take one just when it's night, the sighting has had none and the watch has had
  fewer than two. The next night has nothing crossed out, and only a new watch gives hints back.
  Taking one changes no mark, and saves nothing. It's only tested that the pick is random, that the
  tiles crossed out are the ones picked and can't be chosen, and what becomes of your half-made
  answer.
- **The logbook's counts.** They match your saved answers for sightings and misses, in all, by type
  and by angle, for the types that each vessel was taken for, and for right actions. 100% means that
  you missed none. Other percentages are only tested, as is dropping an action from the count after
  500 answers.
- **Reading the logbook.** One that the page saved is read back with its last 500 answers, its
  actions and its open meetings. That misses older than those answers are read back too is only
  tested, as is rescuing anything from damaged text. Among the older misses and the meetings that
  are found, a damaged one never closes a sound one, and none is made up.
- **Saving.** The page writes to storage only to record an answer, to clear the logbook, or to keep
  the switch for letters or the choice of boat. It records only an answer that the watch has just
  taken, and clears only after a yes in a dialog. This rests on Stet's experimental model of a page.
  What's written is only tested. That includes that every answer gets saved once or you're told,
  that tabs keep each other's answers, that clearing leaves no copy, and that the two settings leave
  the logbook alone.

Two things are checked as the page runs. Each saved answer is checked as it's read, so one with an
impossible heading is left out, though damage that turns an answer into another possible one can't
be noticed. An index or a number's range that the compiler couldn't prove is checked when it's used.

## What's only tested

- **All 576 views** are compared, with either set of lamps, against a table of words that was
  written by hand, and no two dots merge in any. The same sweeps cover that the models are projected
  just as the dots are, the readings that dawn lists and which of them need the second set, the
  lesson after a wrong heading, and that only a lone white light gets a hint of three.
- **Each vessel is seen on the page from four sides.** The night has her dots in their places, and
  is otherwise the same for all of them. A lone white light is drawn alike whoever carries it. Her
  lamps get their letters, at sea, on the model and in a swatch.
- **Each vessel is turned to eight headings.** Her hull by daylight and her model on the card point
  along her heading, and each lamp has a part of the model to hang on.
- **Whole evenings are played against plain models.** One of 64 questions checks the verdicts, the
  reasons for reviews, how often those come, the recaps and the list of misses. One of 48 in each
  boat checks the actions' marks, the reviews and the list of open meetings. Other tests check the
  plan in each of the four places, a watch's count of actions, and that fresh questions reach every
  vessel on every heading.
- **Logbooks are damaged** by spoiling random answers in eight ways, and one logbook gets a wrong
  character at every place, or is cut short at every place. The sound parts are kept, the loss is
  noticed, and page tests read the notice.
- **Two tabs answer, clear and reload in random order,** while storage fills and empties. A plain
  model says what's saved, what each logbook counts and which dawns have the notice. Another test
  has the exact text that one answer stores.
- **Ten shapes of window are tried,** from a phone held sideways to a laptop, for whether the lights,
  the control that has the focus and the verdict are in sight. Five are tried at the helm, and the
  hint is tried by touch in three shapes of phone.
- **Scripts try both sides of every breakpoint, and random sizes,** for the rules about windows from
  320×170 and from 1280×600. Other fonts than the test machine's may wrap differently.
- **Scripts look at screenshots of the built site.** Each vessel's lamps and their glows come out
  white, red and green in the right order, from four sides, on a dark sea. The lamps are also
  sampled at dawn, in the swatches and on the model, and all of that is done in both high-contrast
  themes too. In those themes, the chosen tile and boat stand out, and the bells and all words reach
  a contrast of 4.5 to 1, at night, at dawn, in the study and in the logbook. They're Chromium's own
  two themes, and no real system's were tried.
- **The rest of what's drawn, said, saved or handled is tested by example.** That covers the arcs and
  bands, the labels and reminders, the colors of the logbook's rose, sorting its table, dragging and
  touch, the keys, and a phone's width.

The tables of lights were written by this page's programmers, and no instructor has checked them.
The vessels' looks and the dawn's colors were only looked at.

## Working on the code

    stet run --watch          # serves the page, and takes each edit
    stet test --scripts       # runs the tests, some of which need Chromium
    stet prove                # proves the claims
    stet release --scripts    # writes the site to site/dist

Without `--scripts`, nothing checks the colors in which anything is painted, and only a few sizes of
window are tried.

| In site/ | What's there |
|-|-|
| src/rules/ | The rules and their claims, with no vars or views |
| src/models/ | The vessels' 3D models, and the camera that flattens them into SVG polygons |
| src/views/ | The screens and their parts, each beside its styles and page tests |
| src/app.stet | The page's frame, and the claims about the whole page |
| src/drill.stet, src/screens.stet | The page's state |
| src/saved.stet, src/kept.stet | What's kept in the browser, and what waits when there's no room |
| src/windows.tests, src/damaged_storage.tests, src/full_storage.tests | Page tests that span several screens |
| layout.css | The layouts, when each applies, and what its numbers make room for |
| test/ | The scripts, which open the built site in Chromium |

The page uses Stet's look, tabs, dialog, shortcuts, icons and data table. It leaves extra/gestures,
which reports pans and pinches, since the turntable needs only the spot under one pointer. It leaves
tooltips too, since the chosen vessel's description is shown above the tiles, where a finger can
get at it. The notices about a damaged logbook and a failed save are the look's alert and not toasts,
since one that stayed until it was read would cover the lamps or the button that brings the dawn.
The choice of boat is the look's segmented buttons, and the actions are plain radio buttons. Stet's
storage slots only read here, since one whose save has failed stops following other tabs.
