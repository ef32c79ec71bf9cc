# Boat Lights After Dark

A drill in reading other boats from their lights alone. It runs in the browser, with no server.

- **Drill.** You see colored dots in the dark. Name the vessel, drag the model to her heading, and
  bring the dawn, which reveals the hull and lists every reading that fits. A watch is eight
  sightings. The keys 1 to 8 name a type, and then the arrows turn the model and Enter answers.
- **Study the fleet.** Turn any of the eight vessels by day or night, and watch her arcs sweep past.
- **Logbook.** See the types and angles that you confuse, and the patterns that will come back.

"How it works" has a switch that puts a letter beside each lamp, for anyone who can't tell red from
green.

It's written in Stet, whose pages are experimental, and it has been tried only in Chromium.

    stet run --watch    # serves it at http://127.0.0.1:8080
    stet test           # runs the tests, some of which need Chromium
    stet prove          # proves the claims
    stet release        # writes the site to site/dist

## The rules that it keeps

1. A lamp appears only when the viewer is within its arc.
2. Every type and heading that fits the visible pattern is accepted.
3. An ambiguous view never counts against another valid reading.
4. Later questions cluster around the patterns, lookalikes and angles that were missed.

Where the brief was silent, these were decided:

- **A pattern** is the colors from the top down, and whether the lowest two are side by side. For
  two white lights alone, it's also which side the higher is on. Spacing is never judged, since you
  don't know how large or far off she is.
- **Headings** come in steps of 5°, and you always look north. Both sidelights show only at 180°,
  to which a drag snaps.
- **Each vessel has one fixed set of lamps,** from Rules 21 to 30 of the international collision
  regulations. The real Rules allow more: any sailing vessel may show red over green, and a small
  vessel may show a second masthead or anchor light. Here only the schooner and the ships do, and
  answers are marked by this fleet. Hulls and sails never hide a lamp.
- **A missed pattern** stays open until it has been read right twice. While any is open, about two
  questions in three review the five newest: the pattern itself, the lights of the wrong answer, or
  a vessel at the misjudged angle. The lights that were just revealed are passed over.
- **The logbook** keeps the last 500 answers in the browser, and any older miss that's still open.
  A reload keeps those, and starts a new watch.

## What's proved

These hold for every input. The claims are in site/src/rules/.

- The dots of a sighting are just those lamps whose arcs hold the viewer, and the arcs are those of
  Rule 21. Both sidelights mean that she's coming straight at you, green alone that she's pointing
  to your right, and red alone to your left.
- An answer is accepted if and only if it makes the same pattern. So one that would draw the same
  dots is always accepted, any lone white light is as good as another, and one that would show
  other colors is refused. The type is called wrong only if it fits on no heading.
- An accepted answer is never counted as a miss or a misjudged angle, and never opens a pattern to
  review or adds to what's owed on one. A miss always opens one.
- A question that's asked as a review is within 20° of an open miss or of its wrong answer. Unless
  it's about the angle, it has the same vessel and pattern too.
- A watch takes one answer to each question.

## What's only tested

- That each vessel carries the right lamps, and that a pattern is read correctly from the dots. All
  576 views are compared with a table that was written by hand.
- That no two dots merge, and that the models are projected just as the dots are.
- How often reviews come, that two right readings clear a miss, and the logbook's breakdown by type
  and angle.
- The ranges of headings that are listed at dawn.
- All that's drawn, saved or handled: the dots and arcs, dragging and touch, the keys, two tabs at
  once, damaged or full storage, and a phone's width.

The hulls' shapes and the dawn's colors were only looked at.

## The code

| In site/src/ | |
|-|-|
| rules/ | Arcs, patterns, marking, and the choice of questions, with no vars or views |
| models/ | The vessels' 3D models, and the camera that flattens them into SVG polygons |
| views/ | The screens and their parts, each beside its styles and page tests |
| drill.stet, saved.stet, screens.stet | The page's state |

It uses Stet's look, tabs, dialog, shortcuts, icons and data table. It leaves extra/gestures, which
reports pans and pinches, since the turntable needs only the spot under one pointer. It leaves
tooltips too, since the chosen vessel's description is shown above the tiles, where a finger can
get at it.
