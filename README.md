# Boat Lights After Dark

A drill in reading other boats from their lights alone. It runs in the browser, with no server.

- **Drill.** You see colored dots in the dark. Name the vessel, drag the model to her heading, and
  bring the dawn, which reveals the hull and lists every reading that fits. A watch is eight
  sightings. The keys 1 to 8 name a type, and then the arrows turn the model and Enter answers.
  Under power or sail, you also choose what to do about her, by the keys G, S and B if you like.
  If you're stuck, "Hint" or the key H crosses out some types.
- **Study the fleet.** Turn any of the eight vessels by day or night, and watch her arcs sweep past.
- **Logbook.** See the types and angles that you confuse, and the patterns and meetings that will
  come back.

"How it works" has a switch that puts a letter beside each lamp, for anyone who can't tell red from
green.

It's written in Stet, whose pages are experimental, and it has been tried only in Chromium.

    stet run --watch          # serves it at http://127.0.0.1:8080
    stet test --scripts       # runs the tests, some of which need Chromium
    stet prove                # proves the claims
    stet release --scripts    # writes the site to site/dist

Without `--scripts`, nothing checks the colors in which anything is painted, and only a few sizes of
window are tried.

## The rules that it keeps

1. A lamp appears only when the viewer is within its arc.
2. Every type and heading that fits the visible pattern is accepted.
3. An ambiguous view never counts against another valid reading.
4. Later questions cluster around the patterns, lookalikes and angles that were missed.
5. The night shows nothing of a vessel but her dots, and dawn shows the hull that carries them.
6. A reading that fits with either set of lamps never counts against her, and dawn lists exactly the
   readings that are accepted.
7. With a sidelight in sight, an answer that crosses the wrong way is never accepted.
8. A damaged answer never costs her a sound one, and a damaged action or meeting costs only itself.
9. You're never told to stand on where any reading that fits would have you give way.
10. Neither a meeting nor its right action depends on which of the fitting vessels or headings is
    out there.
11. A wrong action never counts against a valid reading.
12. A hint never crosses out the vessel's real type, or any other that fits the lights.
13. A watch never gives more than two hints.
14. Taking a hint changes no mark, and nothing in the logbook.
15. She's never asked to read lights that her window, from 320×170 up, can't show.
16. Every answer is either saved, or she's told at its dawn that it wasn't.
17. One tab's save never loses an answer that another has saved, or brings back one that was cleared.

Where the brief was silent, these were decided:

- **A pattern** is the colors from the top down, and whether the lowest two are side by side. For
  two white lights alone, it's also which side the higher is on. Spacing is never judged, since you
  don't know how large or far off she is.
- **Headings** come in steps of 5°, and you always look north. Both sidelights show only at 180°,
  to which a drag snaps.
- **From astern,** the side on which the sternlight lies isn't judged. At a distance she couldn't
  tell, and she keeps clear either way.
- **Each vessel has her usual lamps,** from Rules 21 to 30 of the international collision
  regulations. Questions, the model at night, "Study the fleet" and the descriptions above the tiles
  keep to those. Hulls and sails never hide a lamp.
- **Four vessels have a second set,** and an answer fits if either set makes the pattern. The
  sailboat may add red over green, and the schooner may leave it off. The motorboat may add a second
  masthead light, and the anchored boat may show two anchor lights, the higher at her bow. The ship
  and the anchored ship must show both of theirs. The Rules' other options, such as those for the
  smallest boats, aren't accepted.
- **If her type makes the pattern only with its second set,** dawn says so, and her model and "Your
  answer would show" carry those lamps, even when her heading was wrong. So does the logbook's
  picture of that answer.
- **An angle is misjudged** if her answer's heading would show other sidelights than she saw,
  whatever type she named. That isn't asked of a vessel at anchor, or when she takes a lone white
  light for one.
- **A missed pattern** stays open until it has been read right twice. While any is open, about two
  questions in three review the five newest: the pattern itself, the wrong answer with its usual
  lamps, or a vessel at the misjudged angle. The lights that were just revealed are passed over,
  even after a reload, so straight after a lone miss it's nearer one question in two. Open meetings
  take half of these reviews, as told below.
- **The logbook** keeps the last 500 answers in the browser, and any older miss that's still open.
  Saved answers are marked by today's rules, so one that fits now is no longer a miss.
- **There's one logbook to a browser,** so students who share one share their misses.
- **A reload starts a new watch,** and keeps the logbook.
- **A damaged logbook** keeps each answer that can be read, in its order, and each older miss that's
  sound, even if the text was cut short or is no longer JSON. An older miss isn't sound if it owes
  other than one or two readings, was never a miss, or repeats an earlier one's pattern. If nothing
  can be read, she starts an empty logbook. A notice says that some or all of it couldn't be read,
  each time that the page opens, until an answer has been saved. The damaged text is then set aside
  in the browser, and "Clear the logbook" removes it. Actions and open meetings are rescued likewise.

## Taking the helm

Here "you" are the student, and "she" is the other vessel. The drill remembers a choice of "Lights
only", "Under power" or "Under sail". With the last two, each sighting is a **meeting**: the pattern,
your boat, where the lights lie and any wind.

A green sidelight alone lies on your port bow, and a red one on your starboard bow. Both together
lie dead ahead two times in three, and else dead astern. With no sidelight, she's dead ahead. Under
sail the wind is on your beam, on the lights' side, or on a random side if they're ahead or astern.

The choice of boat is shared by a browser's tabs. Changing it in one changes it in the others, even
at night, and your half-made answer stays.

Dawn waits until you've chosen an action. The first line that applies gives the right one:

1. She's astern, overtaking: stand on (Rule 13).
2. No sidelight shows: give way. You're overtaking (Rule 13), or she's at anchor.
3. She's trawling: give way (Rule 18).
4. Power meets sail: power gives way, and sail stands on (Rule 18). A pilot boat counts as power.
5. Both under power: dead ahead, both turn to starboard (Rule 14). On your starboard bow, give way.
   On your port bow, stand on (Rule 15).
6. Both under sail: give way with the wind to port, and stand on with it to starboard (Rule 12).

The action is marked apart from the reading. A wrong one opens its meeting, with two right actions
owed in that same meeting, and another makes it two again, and the newest. The five newest for the
chosen boat are reviewed. While any of those or a missed pattern is open, about two questions in
three are reviews, shared evenly when both kinds are. Open meetings outlast the 500 answers.

Where the ticket was silent, these were decided:

- **You still look north, at the lights,** so it's your own boat that points elsewhere. The plan
  draws her bow up.
- **With no sidelight,** dawn gives just the reasons that fit the lights. Two anchor lights aren't
  overtaking, so there it cites Rule 30, which prescribes them.
- **Changing boats at night** keeps the wind's side and your half-made answer, with its action. A
  review of a meeting stops being one if you answer it in another boat, or on "Lights only".
- **Any right action in an open meeting takes one off,** whether or not it was asked as a review.
- **"Actions right"** counts those of the last 500 answers. The logbook leaves it out, with the list
  of meetings, while it has no action and no open meeting.
- **Readings, actions and open meetings are saved apart,** so damage to one leaves the other two.
- **A watch with a wrong action** isn't called clean, though its bells and its score of readings
  stand.
- **Clearing the logbook** keeps the choice of boat.

## Hints

At night, in any boat, a hint crosses out four types at random. They can't be chosen until the next
night, and if she had chosen one, she now has no type. Her heading and her action stay. A sighting
takes one hint, and each new watch has two. They aren't saved, and only a watch's end counts them.

A hint picks only among the types that can't show the lights on any heading, with either set of
lamps. Five types fit a lone white light, so there it crosses out three, and still uses one of her
two.

Where the ticket was silent, these were decided:

- **After a hint, the focus** goes to the model if she pressed H, as it does for the other keys. If
  she used the button, which is then disabled, it goes to her tile, or else the first that's left.
- **A watch with hints** can still be called clean.

## When the browser can't save

Whenever there's room, her answer is saved, along with what other tabs have saved and any of this
tab's answers that are still waiting. One that can't be saved brings a notice at its dawn, however
often she has dismissed it. Such answers last until a reload, or until another tab saves or clears
the logbook, and the tab then shows what's really saved.

- **The notice** stays until she dismisses it, or a save in this tab works. Saving a setting doesn't
  take it away while an answer is still waiting.
- **A boat or the switch for letters** that can't be saved brings the same notice, and lasts until a
  reload, or until another tab changes it.
- **Clearing needs no room.**
- **A tab learns of another only by a change in what's stored.** So its waiting answers outlast a
  clearing that leaves storage as this tab last saw it. That takes a logbook with nothing saved, and
  either storage that's still full or a tab that was frozen.
- **A browser has no lock on its storage,** so rule 17 can't be kept for two tabs that save within a
  few milliseconds of each other.

## Windows and colors

- **From 320×170 up,** each lamp on the sea is at least 3 px across, with nothing over it. At night,
  at dawn and in "Study the fleet", she can get the lamps and any hull in sight at once, and reach
  every control. She may have to scroll down, but never sideways. Under 568 px wide and 360 px high,
  the title is hidden, and the sea scrolls away with the page.
- **From 1280×600 up,** all of the night's controls and the words about the meeting are in sight
  without scrolling. With a touch screen, that's from 1366×680 up. Under 760 px high, the controls
  take a wider column and the tiles a single row. A notice takes its room from the sea.
- **The model's "YOU"** is in 11 px type, however small the model is.
- **In high-contrast colors,** light or dark, the chosen tile has the system's highlight, and the
  bells and "YOU" are easy to read. The lamps keep their colors, and the sea stays dark.

## What's proved

These hold for every input. The claims are in site/src/rules/, and those about the whole page are
in app.stet.

Apart from "Saving", they're about the rules' code, and not the page that uses it. So it's only
tested that the page hands the rules the type, heading, action and boat that she chose, and that it
draws and says what they answer.

- **The lights.** A lamp is among the dots just when the viewer is within its arc, and the arcs are
  those of Rule 21. Both sidelights mean that the vessel is coming straight at you, green alone that
  she's pointing to your right, and red alone to your left. On every heading, her colors from the
  top down match a table that was written from the Rules, and only her two sidelights are ever side
  by side. With her second set of lamps, she makes the same patterns as the vessel that usually
  carries them. Where the dots go from left to right is only tested, and that includes which side
  the higher anchor light is on.
- **Marking.** An answer is accepted just when it makes the pattern that she saw, with its usual
  lamps or its second set. So one that would draw the same dots is always accepted, any lone white
  light is as good as another, and one that would show other colors with both sets is refused. With
  a sidelight in sight, an accepted answer is the right type or one that may be lit like it, and
  never crosses the wrong way. "Not that type" means that it fits on no heading with either set.
- **Her answer at dawn** is given the second set of lamps just when her type needs it to make the
  pattern. It then shows what she saw just when it was accepted. Dawn's list of readings is only
  tested, though for every pattern and every reading.
- **Meetings and actions.** Whichever fitting vessel and heading is out there, the lights and the
  wind lie as told above, and the only action accepted is the one that the six lines give for her.
  You're never told to stand on where Rules 12 to 18 have you keep clear, by a separate model of
  them that knows both headings and her tack. The Rule and the reason that dawn gives are only
  tested.
- **Misses and open meetings.** A miss leaves two right readings owed on its pattern, and a wrong
  action leaves two right actions owed in its meeting. Each right one takes one off. No other answer
  changes what's owed, even when it pushes an old one out of a full logbook. An accepted reading is
  never counted as a miss or a misjudged angle, whatever her action. If the vessel and the answer
  are both under way, the angle is misjudged just when their sidelights differ. That the logbook
  keeps the misses and the meetings in order of age is only tested.
- **Reading the logbook.** One that the page saved is read back with its last 500 answers, its
  actions and its open meetings. That misses older than those answers are read back too is only
  tested, as is rescuing anything from damaged text. Among the older misses and the meetings that
  are found, a damaged one never closes a sound one, and none is made up.
- **Reviews.** Each question is chosen by dice. While a miss is open, or a meeting in her boat, two
  throws in three ask a review. It's of one of the five newest misses or meetings, and half go to
  each kind when there are both. A meeting comes back exactly. A miss comes back as the same vessel
  and pattern, as her wrong answer, or as any vessel under way at the misjudged angle, each within
  20°. The lights that were just revealed are passed over unless every throw gives them. That the
  page throws fair dice is only tested, as is how often the lights are astern or the wind to port.
- **A watch** takes one answer to each question, and ends after eight. It marks the reading by the
  dots that it gave out, and the action by the meeting that it gave out. Changing boats keeps the
  lights and where they lie. A watch doesn't give out the vessel until dawn, though a view could
  work her out from the dots, so what the night shows is only tested. So is that dawn waits for an
  action.
- **Hints.** A hint picks four different types, or all that don't fit the lights if those are fewer.
  It never picks the real type, or any other that fits, and it depends only on the pattern and on
  chance. She can take one just when it's night, the sighting has had none and the watch has had
  fewer than two. The next night has nothing crossed out, and only a new watch gives hints back.
  Taking one changes no mark, and saves nothing. It's only tested that the pick is random, that the
  tiles crossed out are the ones picked and can't be chosen, and what becomes of her half-made
  answer.
- **The logbook's counts** match her saved answers: sightings and misses, in all, by type and by
  angle, the types that each vessel was taken for, and right actions. 100% means that she missed
  none. Other percentages are only tested, as is dropping an action from the count after 500 answers.
- **Saving.** The page writes to storage only to record an answer, to clear the logbook, or to keep
  the switch for letters or the choice of boat. It records only an answer that the watch has just
  taken, and clears only after a yes in a dialog. This rests on Stet's experimental model of a page.
  What's written is only tested: that every answer gets saved once or she's told, that tabs keep
  each other's answers, that clearing leaves no copy, and that the two settings leave the logbook
  alone.

## What's checked as it runs

Each saved answer is checked as it's read, so one with an impossible heading is left out. Damage
that turns an answer into another possible one can't be noticed. An index or a number's range that
the compiler couldn't prove is checked when it's used.

## What's only tested

- **In all 576 views:** with either set of lamps, the words for the pattern, against a table that
  was written by hand, and that no two dots merge. Also that the models are projected just as the
  dots are; the readings that are listed at dawn, and which of them need the second set; and the
  lesson that follows a wrong heading. That only a lone white light gets a hint of three.
- **Damaged logbooks:** random answers spoiled in eight ways, and one logbook with a wrong character
  at every place, or cut short at every place. The sound parts are kept, and the loss is noticed.
  Page tests read the notice.
- **On the page, for each vessel from four sides:** that the night has her dots in their places, and
  is otherwise the same for all of them. A lone white light is drawn alike whoever carries it.
- **On the page, for each vessel on eight headings:** that the hull by daylight and the model on the
  card point along her heading. Each lamp has a part of its model to hang on.
- **In screenshots of the built site** (site/test/lamp_colors.mjs): that each vessel's lamps and
  their glows come out white, red and green in the right order, from four sides, on a dark sea. It
  also samples the lamps at dawn, in the swatches and on the model. It does all that in both
  high-contrast themes too.
- **In high-contrast screenshots** (site/test/high_contrast.mjs): that the chosen tile and boat stand
  out, and that the bells and all words reach a contrast of 4.5 to 1, at night, at dawn, in the study
  and in the logbook. Those are Chromium's own two themes, and no real system's were tried.
- **Two tabs and full storage,** against a plain model: what's saved, what each logbook counts and
  which dawns have the notice, as they answer, clear and reload in random order.
- **Over an evening of 64 questions:** the verdicts, the reasons for reviews, how often those come,
  the recaps and the list of misses, against a plain model.
- **Over 48 questions in each boat:** the actions' marks, the reviews and the list of open meetings,
  against a plain model. Also the plan in each of the four places, and a watch's count of actions.
- **In ten shapes of window,** from a phone held sideways to a laptop: that the lights, the control
  that has the focus and the verdict are in sight. At the helm, that's tried in five. The hint is
  tried by touch in three shapes of phone.
- **On both sides of every breakpoint, and in random sizes:** the rules for windows from 320×170
  (site/test/small_windows.mjs) and from 1280×600 (site/test/laptop_windows.mjs). Other fonts than
  the test machine's may wrap differently.
- That each vessel's lamps get their letters, at sea, on the model and in a swatch.
- That fresh questions reach every vessel on every heading.
- The rest of what's drawn, said, saved or handled: the arcs and bands, the labels and reminders,
  dragging and touch, the keys, and a phone's width.

The tables of lights were written by this page's programmers, and no instructor has checked them.
The vessels' looks and the dawn's colors were only looked at.

## The code

| In site/src/ | |
|-|-|
| rules/ | Arcs, patterns, meetings, marking, hints, the choice of questions and the logbook, with no vars or views |
| models/ | The vessels' 3D models, and the camera that flattens them into SVG polygons |
| views/ | The screens and their parts, each beside its styles and page tests |
| drill.stet, saved.stet, screens.stet | The page's state |

It uses Stet's look, tabs, dialog, shortcuts, icons and data table. It leaves extra/gestures, which
reports pans and pinches, since the turntable needs only the spot under one pointer. It leaves
tooltips too, since the chosen vessel's description is shown above the tiles, where a finger can
get at it. The notices about a damaged logbook and a failed save are the look's alert and not toasts,
since one that stayed until it was read would cover the lamps or the button that brings the dawn.
The choice of boat is the look's segmented buttons, and the actions are plain radio buttons. Stet's
storage slots only read here, since one whose save has failed stops following other tabs.
