# Reviews

## 2027-01-09, at ae01e3f

I drove the built page in Chromium, with real mouse and key events. I tried odd pastes and names,
sorting, double clicks, typing and undo around drags, two tabs, the Back button, and storage that was
full or cut short. With 30 materials of 1001 readings and 12 steps the page stayed quick, and a paste
of 50,000 lines took 1.5 s. For 1,200 generated glasses in 60 studies, the CSV file's verdicts,
mismatches and mean expansions all matched a model that I wrote apart. I found no wrong verdict, and
no fault in the last ticket's work.

"Melt 7" is the glass in TICKET.md's cases. Each bug starts from the first example.

### Bugs, worst first

**1. A form that's left open can save over a different material, without a word.**

- Input: add Melt 7. In one tab, press "Edit Melt 7" and leave the form open. In a second tab, rename
  the glass "Melt 7 old", and add a new "Melt 7" with the readings `-60, 0 / 200, 800 / 500, 1900`.
  Go back to the first tab, and press Save.
- Right answer: the new glass keeps its three readings, and the form says what has happened.
  README.md: "If the other tab has renamed or removed it, the form says so", and "Your materials
  change only when you edit or remove them". Nobody edited the new glass.
- What it did: it saved with no message. Both glasses now have the old seven readings, and the new
  ones are gone. Undo is disabled in the second tab. It still works in the first, but nothing tells
  her that she needs it. Partners do the same.

**2. Ctrl+Z while a step's row is being dragged takes back an earlier change, for good.**

- Input: add Melt 7, and close its sheet. Drag "Anneal" two rows down by its handle in the list of
  steps. Press Ctrl+Z before letting go, as if to give up the move, and then let go.
- Right answer: Melt 7 stays. README.md: "During a drag, nothing else changes." It does stay if the
  drag is of a dot in the chart of heating steps.
- What it did: it removed Melt 7 and moved the step too. Redo is then disabled, and Undo takes back
  only the move, so the glass and its readings can't be brought back. A mismatch allowed that had
  just been entered was taken back in the same way.

**3. A finalist that softens is given figures for its mismatch.**

- Input: pin Vesper 36, in the failed list. Tab to the chart "Mismatch in the glass", and press the
  right arrow. Pointing at a chart does the same, and so does "Step by step".
- Right answer: no figure. README.md: "A glass that softens has no figure for its mismatch, of any
  kind." The ticket on stretching said of this very glass that it "has no figure of any kind".
- What it did: the card's "Failed, softens" gave way to "118.0 ppm at −40 °C", which is within the
  200 ppm allowed. The note under the chart does still say that it softens. If the owner wants these
  readings, it's the rule that has to change.

### For the owner to decide

README.md or an earlier note names most of these, and I saw each one.

- **Two tabs edit one material, and the later save wins without a word.** One tab added a reading to
  Melt 7. The other's form was already open, and saved only a new density. The reading was lost.
- **Removing a material doesn't ask, and undo is easily lost.** After I removed Melt 7, changing the
  mismatch allowed in another tab disabled Undo. Escape also empties a filled form without asking.
- **Readings that start at 25 °C get no check on their unit,** which is README.md's open question.
  `25, 0 / 400, 0.1`, in percent, saves as a glass that hardly expands.
- **A first reading that begins with a letter is skipped as a heading.** `RT, 0` or `O, 0` with a
  letter O is dropped, and only the count and the range show it.
- **An "at least" figure can fall when a reading is added between two others.** With
  `20, 0 / 400, 1340` it's 54.0 ppm, and with `200, 570` added it's 15.0. The rule that measuring
  further never lowers it holds only for readings beyond a curve's ends.
- **Saved work that can't be read is soon out of sight.** A study gives way to the first example
  without a word. The notice about unreadable materials goes once a new one is saved, and the page
  offers no way to get the old text back.
- **With storage full, a rename can be half saved.** I added a glass, was told that it couldn't be
  saved, and renamed my chosen partner. After a reload it had its old name, and the study was on
  silicon, with no word of that.
- **A name can look like another.** "Aster 33" with two spaces, or with a no-break space, is accepted,
  and reads just like the catalog's in the ranking.
- **At 320 pixels wide, the page scrolls sideways.**

## 2027-01-09, a second review, at ebdd777

The code is the same as above, so those bugs still stand. I drove the built page in Chromium, and
looked where that review didn't:

- touch, two fingers at once, interrupted drags, and moving a step by the keys
- Ctrl+Z behind a dialog, Ctrl+Y, and typing that isn't entered before a click or a drag
- renaming the chosen partner with undo and a second tab, and undoing an example and two removals
- readings of ±100000 ppm, curves that meet at one temperature, and names like `__proto__` and `=1+1`
- blocked storage, high contrast, and 13 widths of window from 360 to 1920 pixels
- 840 random clicks, keys and drags. After every 15, the fields, counts, verdicts and finalists matched
  those of a newly opened tab.

I found one small bug, and no wrong verdict, panic or lost material. Each case starts from the first
example.

### The bug

**A finalist can be missing from the charts of mismatch, with no word that it has no line.**

- Input: mark "Cool", at 20 °C, as the bond. Add a partner "Cold steel" with the readings
  `-60, 0 / 20, 260`, and choose it. Pin Cirrus 33, in the untested list, which was measured from
  20 °C up.
- Right answer: the note under the charts says that there's no line of mismatch, and why. README.md:
  "A finalist that's missing from a chart says why", and "A line of one point counts as missing." The
  note does say so if the partner's readings end at 19 °C.
- What it did: "Mismatch in the glass" is empty, and so is "Step by step". The note has only the
  glass's reason from the list, which gives both measured ranges. By temperature it has a dashed key
  too, for the other chart's line, so the empty chart can be taken for a mismatch of zero.

### For the owner to decide

I saw each of these.

- **A glass of which nothing is known can lead the untested list.** In the case above, Cirrus 33 is
  first, with "at least 0.0 ppm, no strain so far", though the two curves share only the bonding
  temperature. That follows the rule, but it reads like the best one to measure.
- **A slip on a step's dot rounds its temperature.** Enter −44 for "Cold test", press its dot, and
  slide 6 pixels sideways. It becomes −40, and Iris 36 goes from untested to passed. Neither the page
  nor README.md says that a drag goes in tens.
- **On a touch screen, earlier typing overrules a drag.** Type 250 for the bond without Enter, and
  drag its dot to 540 °C. The field still says 250 while the lists are for 540. A tap elsewhere then
  makes it 250.
- **A click that ends some typing is lost if its row moves.** Type 250 for the bond without Enter, and
  click Birch 35's pin or its name. The temperature is entered, but nothing is pinned or opened.
- **A copy's dot is hidden under its original's.** Copy Cirrus 33 unchanged, and a click there opens
  only Cirrus 33. A dot on the plot's edge, at 2.00 g/cm³, can't be clicked either.
- **On a phone, a tap on a finalists' chart leaves no reading.** It shows only while the finger is down.
- **In high contrast, nothing says which line is which finalist's.** The lines keep their colors, but
  the cards lose theirs, and the keys for "Passed", "Failed" and the partner vanish.
