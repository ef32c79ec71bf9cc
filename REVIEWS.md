# Reviews

## 2027-01-09, after hints were added (d77e0d2)

**No bug was found.**

### What was tried

All of it was on the built site in Chromium, with real key, mouse and touch events.

- **70 watches in a row,** or 560 answers, with random mistakes, hints and changes of boat, against
  a model that was written apart from the code. The verdicts, the types that fit, the actions, the
  hints, the scores and the logbook's figures and debts all agreed, past 500 answers too.
- **The lights** in all 576 views, and aiming the model at each heading in three shapes of window.
- **Hints:** twice in a sighting, after the last one, on the type that she had chosen, with Caps
  Lock and behind the help. In 100 on a trawler, each other type was crossed out 49 to 65 times.
- **Doing things twice:** double clicks, double taps and a held Enter skipped no dawn.
- **Storage:** two tabs answering in turn, and one clearing the logbook. Storage that was full, then
  freed, or blocked. A logbook that was empty, cut short, doubled, indented or nested 50,000 deep.
  One of 500 answers, mostly misses, opened in half a second on a processor slowed four times.
- **Layout:** eleven sizes of window, by mouse and by touch, and four phones.

### For the owner to decide

1. **A lone white light gets three types crossed out,** where the ticket says four. They're always
   the trawler, the pilot boat and the anchored ship, and it costs one of her two hints. The other
   five all fit, so a fourth would bar a reading that SPEC.md accepts. README.md asks this too.
2. **The actions can still be behind the big button.** At 1366×680 under sail, with the notice about
   a damaged logbook showing, only 13 of their 44 px show, and none of their words. She has to
   scroll or dismiss it, as README.md says. They're also hidden at 1280×600, which the ticket didn't
   ask for. On a touch screen at 1366×680 they lose their lowest 11 px, but can be read and pressed.
3. **Changing boats in one tab changes it in the others,** even in the middle of a night. "Stand on",
   chosen under sail, stayed chosen when another tab switched to "Under power", where it may be wrong.
   The first tab does show the new boat.

Two gaps that you've already accepted behave as README.md says. "Trawler" on 300° is "Well read" for
one on 065°, since the sternlight's side isn't judged. "Motorboat" on 120° is refused for a lone
white light, though the Rules let the smallest boats show just that.

## 2027-01-09, a second look at the same code (86cdc06)

**Two bugs were found.** All of this was on the built site in Chromium, with phones and zoom
emulated by the window's size and pixel ratio.

### Bug 1: after one failed save, a tab can stop saving, and lose her later answers unannounced

This is rare, since it needs full storage and a second tab.

**Input.**

1. Open the page in tab A, with one answer in the logbook. Fill the site's `localStorage` with
   another key.
2. Answer a sighting. It says "Your changes couldn't be saved on this device." Dismiss that.
3. Remove the filler. Open the page in tab B, answer one sighting, which is saved, and close B.
4. Answer six more in A, open its logbook, and then reload.

**The right answer** is at least 8 sightings after the reload: the first, B's and the six. README.md
gives up only the answers made while the browser can't save, and says that she's told. The six were
made with storage almost empty.

**What it did.** None of the six was saved, and no new notice came. A's logbook counted them as
usual, but never showed B's answer. After the reload it had 2 sightings, and her misses among the six
were gone. If B only frees the room, and saves nothing, A saves everything at its next answer.

It also happens if B makes the room by "Clear the logbook". A then goes on showing the 30 answers
that were cleared, and saves none of her new ones.

### Bug 2: in a small window that's wider than it's tall, the lights can't be seen

**Input.** Open the page at 360×320, about what a phone gives it in a split screen. Or open it at
342×170 or 320×256, about what a laptop or a 1280×1024 monitor gives it at 400% zoom.

**The right answer** is the first night's three lamps, white over white over green. SPEC.md has her
answer from the dots, and the ticket asks that the drill stay easy to use on a phone.

**What it did.** The sea is a strip 8 px wide on the phone, and 2 px wide when zoomed. No lamp can
be made out, and a screenshot has no green pixel in it. The tiles and the button still work, so her
guess is marked as a miss. The hull at dawn and the sea in "Study the fleet" are lost too. On larger
phones, at 393×340 and 412×380, the lamps are specks under 1 px across. At 360×360 all is well.

### What else was tried, and was right

- **Which questions come next:** 600 from three known logbooks, with seven misses, recent or carried
  from older answers, and seven meetings in two boats. Reviews kept to the five newest, their
  lookalikes and angles, and the chosen boat, in about the shares that README.md gives.
- **Logbooks written by three earlier builds** (75c32aa, cc45cbf and b91e943) opened whole.
- **Coming back to a tab,** by the Back button or after it was frozen, while another had answered.
- **Storage:** a damaged logbook in full storage, damage twice over, and damaged settings.
- **Keys and pointers:** the Tab order, arrows past crossed-out tiles, Enter held on "Hint", the
  number pad and AZERTY digits, keys behind the dialog that clears, and drags that end off the card.
  A second tap on "Next sighting" or "Clear the logbook" spent no hint and cleared nothing.
- **"Study the fleet":** its list of lamps in all 576 views, against Rule 21. Also the letters on a
  small phone, the names given to a screen reader, and some two dozen sizes of window.

### For the owner to decide

1. **While storage stays full, she's told only once.** After she dismisses the notice, each later
   answer is counted in the logbook with no warning, and is gone at a reload.
2. **In a high-contrast theme, the chosen tile looks like the others.** The model and the words above
   the tiles still say which it is. With a light theme, the bells are black on the black sea.

A gap that README.md names behaves as it says. With one digit changed in storage, a right answer of
130° became a miss of 230°, with no notice.
