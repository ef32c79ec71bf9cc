# Reviews

## 2027-01-09, after hints were added (d77e0d2)

**No bug was found.**

### What was tried

All of it was on the built site in Chromium, with real key, mouse and touch events.

- **70 watches in a row,** or 560 answers, with random mistakes, hints and changes of boat, against
  a model that was written apart from the code. The verdicts, the types that fit, the actions, the
  hints, the scores and the logbook's figures and debts all agreed, past 500 answers too.
- **The lights** in all 576 views, and aiming the model at each heading in three shapes of window.
- **Hints:** twice in a sighting, after the last one, on the type that she had chosen, with Caps
  Lock and behind the help. In 100 on a trawler, each other type was crossed out 49 to 65 times.
- **Doing things twice:** double clicks, double taps and a held Enter skipped no dawn.
- **Storage:** two tabs answering in turn, and one clearing the logbook. Storage that was full, then
  freed, or blocked. A logbook that was empty, cut short, doubled, indented or nested 50,000 deep.
  One of 500 answers, mostly misses, opened in half a second on a processor slowed four times.
- **Layout:** eleven sizes of window, by mouse and by touch, and four phones.

### For the owner to decide

1. **A lone white light gets three types crossed out,** where the ticket says four. They're always
   the trawler, the pilot boat and the anchored ship, and it costs one of her two hints. The other
   five all fit, so a fourth would bar a reading that SPEC.md accepts. README.md asks this too.
2. **The actions can still be behind the big button.** At 1366×680 under sail, with the notice about
   a damaged logbook showing, only 13 of their 44 px show, and none of their words. She has to
   scroll or dismiss it, as README.md says. They're also hidden at 1280×600, which the ticket didn't
   ask for. On a touch screen at 1366×680 they lose their lowest 11 px, but can be read and pressed.
3. **Changing boats in one tab changes it in the others,** even in the middle of a night. "Stand on",
   chosen under sail, stayed chosen when another tab switched to "Under power", where it may be wrong.
   The first tab does show the new boat.

Two gaps that you've already accepted behave as README.md says. "Trawler" on 300° is "Well read" for
one on 065°, since the sternlight's side isn't judged. "Motorboat" on 120° is refused for a lone
white light, though the Rules let the smallest boats show just that.
