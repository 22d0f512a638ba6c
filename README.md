# Matching Glass Finder

Glass that's bonded to another material can crack if the two shrink differently as they cool. This
page screens a catalog of 48 glasses against a partner material and a heating process. **The
catalog's data is made up,** so don't choose a real glass by it.

1. Pick the partner. Type or drag the heating steps, and mark the one where the parts are bonded.
2. Read the ranking. A glass that has failed or is untested says why, and its name opens its sheet.
3. Drag limits on the plot of density and stiffness. The arrow keys move an edge too, and Escape
   gives up a drag. A new box that's too small to hold a dot is taken for a slip, and ignored.
4. Pin up to five finalists, and compare their curves by temperature or step by step. Point at a
   chart, or tab to it and use the arrow keys, to read off each one's mismatch.
5. Under "My materials", add glasses and partners of your own, or copy one and measure it further.

The browser saves one study and your materials, which all its tabs share. So an example asks before
it replaces your study, and it leaves your materials alone.
What you type counts once you press Enter or leave the field, or save a material's form. Each change
can be undone, by Ctrl+Z from a field of the study too, until the page is reloaded or another tab
changes something. During a drag, nothing else changes, and undo and redo do nothing. A step that's
lifted by the keys or a tap counts as being dragged. The lists download as CSV.

It's written in Stet, whose pages are experimental. It has no server, and has been tried only in
Chromium.

    stet run --watch    # serves it at http://127.0.0.1:8080
    stet test           # needs Node 22.15 or later, and Chromium
    stet prove
    stet release        # writes the site to site/dist

## Its rules

- **Mismatch** is the partner's change of length since the bond, less the glass's, in parts per
  million. It counts from the bonding temperature through every later step, and at every
  temperature between them.
- **A curve** has, at each whole degree, the value of the straight line between the neighboring
  readings, to the nearest 0.1 ppm, with halves going toward the longer. It's straight between whole
  degrees. The catalog's readings are 10 °C apart, and yours can be at any spacing.
- **A curve is never extended** beyond its measured range, from its coldest reading to its hottest.
- **Every glass is on exactly one list.** The first of these that applies decides which:
  1. *Failed,* if any step reaches its softening point.
  2. *Untested,* if the bonded pair leaves the measured range of its curve or the partner's.
  3. *Failed,* if its worst mismatch is over what's allowed, or it's outside the limits on the plot.
  4. *Passed.* A glass that's exactly on a limit passes.
- **A worst mismatch is the larger of the greatest stretch and the greatest squeeze.** A glass's
  sheet gives both, or says "Never stretched" or "Never squeezed". In the lists, a glass that's
  "squeezed" at its worst and is stretched anywhere adds "also stretched". The ranking and the
  allowance go by the worst mismatch alone. Of equal figures, the coldest is always the one given.
- **An untested glass has an "at least" figure:** its largest mismatch over those temperatures of the
  bonded pair at which both curves were measured. Measuring beyond a curve's ends could never make it
  smaller, though a new reading between two others can.
  There's none if either material wasn't measured at the bond. The untested list has the smallest
  figure first and those with none last, with ties in the catalog's order. A figure that's over the
  allowance is a fault, but the glass stays untested. If it's "squeezed", and is stretched at a
  measured temperature, its row and its sheet add "also stretched at least". The CSV file doesn't.
- **A glass that softens has no figure for its mismatch,** of any kind. As a finalist it has its
  dashed lines and its note, but its card keeps "Failed, softens" while a chart is read.
- **A material's mean expansion** is its curve's value at 300 °C, less its value at 20 °C, over 280.
  It's in ppm/°C with two decimals, with halves going toward the greater number, and zero has no sign.
  It comes from that curve alone, whatever the study or the verdict. It's on a glass's sheet, under
  the choice of partner, in the CSV file and in the form, where it goes by the readings that are
  counted. A curve that doesn't cover 20 to 300 °C has none, and the page says why. It can still be
  saved.
- **Dragging a step's dot** leaves its temperature exactly as it was until the pointer has been 5
  pixels or more above or below where you pressed, however far it goes sideways. From then on the
  drag goes in tens of degrees, even if it comes back.
- **The CSV file** has each glass's whole reason, and then the direction of its worst mismatch
  (blank at zero), its greatest stretch and squeeze (0.0 if there's none) and its "at least" figure.
  An untested glass fills only the last of those. Its mean expansion ends the row, and the partner's
  has the row after "Partner". Each is a bare number with a plain hyphen, or blank if there's none.
  The study's rows include each warning that the page shows.

**My materials**

- You can add, edit and remove up to 20 glasses and 10 partners, and copy any material. The
  catalog's own never change. Each of these changes is one step to undo.
- A name has 1 to 30 characters, without its outer spaces. A glass can't take another glass's name,
  whatever the capitals, and nor can a partner take another partner's. That includes the catalog's.
  When names are compared, any run of white space counts as one plain space. Other characters that
  look alike, such as a Latin and a Cyrillic A, still count as different.
- A material that an earlier page saved under a name that differs from another's only in its white
  space stays as it is. It needs a free name only when you save an edit to it. If both are yours,
  that goes for whichever you edit first.
- A glass has a density of 2.00 to 4.20 g/cm³, a whole stiffness of 40 to 110 GPa and a whole
  softening point of 0 to 2000 °C. Its family is "My glass", and it has no composition.
- There are two or more readings, in any order. A line has two numbers, with a tab, a comma, a
  semicolon or spaces between them: a whole temperature from −100 to 900 °C that no other line has,
  and a change of length from any zero, within ±100000 ppm, with one decimal at most. Blank lines
  are skipped, and so is a first line that begins with a letter.
- If anything is wrong, nothing is saved. The form keeps what you typed, and says what's wrong and
  where, counting every line.
- An edit is saved only if the material of that name is just as it was when the form opened. If
  another tab has changed, renamed or removed it, nothing is saved. The form keeps what you typed, and
  says that before anything else that's wrong. A second save adds it as a new one, which needs a free
  name and room. Changes to the study, or to other materials, don't stop a save.
- Yours are judged by the same rules as the catalog's. In ties and in the choice of partner they
  follow the catalog's, in the order added, which editing doesn't change.
- Every pin and the chosen partner name a material that exists. They follow a new name, removing a
  glass frees its pin, and removing the chosen partner is refused. Adding a partner doesn't choose
  it, and no change to one glass touches another's verdict, figures or pin.
- Your materials change only when you edit or remove them, undo or redo.

The brief leaves some things open, and this is how they were decided:

- A glass that both softens and lacks measurements has failed, since no curve is needed to know
  that. An untested glass stays untested when it's outside the plot's limits.
- A reason names every fault, and not just the one that decided the list: softening, each curve that
  falls short, the mismatch if there's a figure for it, and each limit on the plot.
- A step before the bond can soften a glass. It adds no mismatch, and needs no measurements.
- No cooling step is assumed. If the bonded pair never gets down to 30 °C, the page warns of that,
  and offers to add one. If the pair never leaves the bonding temperature, it warns of that too.
- The brief ranks without a cutoff. "Mismatch allowed" adds one, and leaving it blank takes it away.
- A process has up to 12 steps, in whole degrees from −100 to 900 °C. How long a step lasts plays no
  part.
- A finalist that's missing from a chart says why, and names each material that wasn't measured at
  the bond. A line of one point counts as missing. Only a line that's drawn has a key. One case
  isn't explained yet: curves that share only the bonding temperature (see REVIEWS.md).
- A step that's lifted by the keys or a tap is put back by a press outside the list. If that press is
  on Undo or Redo, it does nothing more. What another tab saves during a drag is kept.
- The labels of "Step by step" never touch. Names are left out first, and then temperatures between
  the first and the last. The word "bond" stays clear of the heading above its chart.
- A row's deciding fault is in bold. If its reason is over 100 letters, the other faults give way to
  a link to the sheet, so that four rows fit on a laptop, unless a long name of yours makes them
  taller. On a phone, a reason has the row's width.
- No line breaks between a number and its unit, or at the slash of ppm/°C.
- An "at least" figure of zero has no direction, and reads "no strain so far".
- Finalists with no worst mismatch come last, in the catalog's order, even if they're untested and
  have an "at least" figure.
- There's one saved study. One that can't be read gives way to the first example without a word.
- Your materials are saved apart from the study, so no study can take them with it. If they can't be
  read, the page says so. A pin that then names no glass is freed, and a partner that's gone gives
  way to silicon.
- A copy's form starts with no name. A glass may have the same name as a partner.
- A heading is the first line that isn't blank. A whole number may be written as 20.0, but a change
  of length of 1.200 is refused, since it may mean twelve hundred. So are 1e3 and a decimal comma.
- The form counts only the good readings, and names the first five bad lines. It says nothing of the
  mean expansion until two are counted. Escape and Cancel give up what you typed, and a click outside
  doesn't.
- The bars on a sheet end at 900 °C, or at the softening point if that's hotter.

## What's proved

These hold for any curves, process and limits, whenever the code gives an answer. No claim says that
it never panics, or what the page shows. Nor does any cover undo, the browser's storage or a second
tab. "Measured" means within a curve's measured range, however far apart its readings are.

**Curves and mismatch** (rules/curve, rules/mismatch, words)

- A curve has just the readings that it was given, in whatever order they came, and goes through
  each one. At a whole degree between two, it's on their straight line, to the nearest 0.1 ppm, with
  halves going toward the longer. It has no value below the coldest reading or above the hottest.
- A curve has a mean expansion just when it was measured from 20 to 300 °C. It's the curve's growth
  over that range, divided by 280, to the nearest hundredth, with halves going toward the greater
  number. Adding one amount to all the readings doesn't change it. That the page and the CSV file
  give the right material's figure, and how they write it, are only tested.
- A mismatch is the partner's change of length less the glass's, with that sign. A glass is called
  "stretched" just when it has shrunk more than its partner at its worst mismatch, and "squeezed"
  just when it has shrunk less. At other temperatures it may be the opposite.
- The worst mismatch is one that the bonded pair really meets, and it meets none that's larger, even
  at a fraction of a degree. There's none just when a curve doesn't cover the process.
- The pair really meets its greatest stretch and squeeze, and none that's greater at any whole
  degree, so no reading is stepped over. The worst mismatch is the larger of the two. Each is at its
  coldest place.
- There's an "also stretched" just when the worst mismatch or the "at least" figure is a squeeze, and
  there's a stretch too where both curves were measured. The figure that it quotes is only tested.
- An "at least" figure is the largest mismatch at a whole degree that the pair meets and both curves
  cover, at its coldest place. There's none just when a curve wasn't measured at the bond.
- Measuring beyond the ends of either curve never lowers an "at least" figure or its stretch, even
  once the figure becomes a worst mismatch. That doesn't hold for a new reading between two others.

**The three lists** (rules/screening, rules/faults, study, workspace, words)

- Glasses are judged by your study's process, limits and mismatch allowed, and by the chosen
  partner's curve. The glasses to screen are the catalog's and then yours, in order.
- Each glass gets the verdict that the four rules above give it. Only an untested one can have an
  "at least" figure.
- A glass that has passed is inside the plot's limits. It's below its softening point, was measured,
  and is within the mismatch allowed, at every whole degree that the bonded pair goes through.
- Two glasses with the same figures and readings get the same verdict and mismatches, whatever their
  names. Adding one amount to all of a glass's readings, or to all of the partner's, changes nothing.
  That a copy's form has its original's figures and readings is only tested.
- Each glass is on exactly one list. In each list, the smallest mismatch or "at least" figure comes
  first, and glasses with no figure come last. Ties stay in the catalog's order, and your glasses
  follow in the order added.
- The reason of a failed or untested glass has a sentence for each fault that it has, and for no
  other. The first is one that put it on its list. Mismatch counts as a fault only for a glass that
  has a figure for it. The faults' figures are right too, but how a sentence words and quotes them is
  only tested.

**The charts' lines** (charts/traces, charts/timeline)

- A material's line stays within its measured range, and a line of mismatch within both ranges.
- A line covers all of the span it's asked for that was measured. It has a corner at every bend, and
  the exact value at every whole degree. But lines are measured from the bond, so a material that
  wasn't measured at the bonding temperature has none.
- "Step by step" has a piece of line for each step after the bond, with those same corners. A step
  that holds its temperature is level.
- The proofs stop at degrees and ppm. Which curves and span a chart asks for, where a temperature
  falls between two steps, and the pixels are only tested.

**Your choices** (rules/process, rules/limits, rules/finalists)

- Adding, removing, moving or renaming a step, setting its temperature and choosing the bond each
  make just that change. Only the last changes which step is the bond. They do nothing only if the
  step or its new place doesn't exist, the process is full, or the step to remove is the bond.
- The warning about cooling comes just when no step from the bond on is at 30 °C or below. The
  warning that nothing changes comes just when the bonded pair stays at the bonding temperature.
- A limit goes where it's put, as far as the end of the plot. At the opposite limit it stops if it's
  moved by the keys, and trades places if it's dragged. The other axis stays as it was.
- The finalists are just the pinned glasses, in the ranking's order, whatever their verdicts. With
  nothing pinned, they're the first three that passed. No two share a color.
- Pinning or unpinning a glass changes no other pin, and only a sixth pin is refused.

**My materials** (materials, workspace, rules/pasted)

- None of your glasses has the name of another glass, whether yours or the catalog's, and the same
  goes for partners. That capitals make no difference, that a name being saved can't differ from
  another by its spacing alone, and that an unused name is accepted, are only tested.
- If its name is accepted, a new material is added just when there's room, and goes last. Likewise
  an edit is saved just when the material that it began from is still there, with the same name,
  figures and readings, and it takes that one's place. That the form hands over the material that it
  opened with, and sees what other tabs have saved, are only tested.
- A refusal changes nothing, and saving or removing a material changes no other.
- The check on saved materials accepts any that the page can hold, and leaves them as they were.
  Writing and reading their text, and that an earlier page's still open, are only tested.
- Every pin and the chosen partner name a material that exists. A renamed glass keeps its pin and its
  color, a removed glass loses its pin, and the other pins stay as they were. A renamed partner stays
  chosen, a new one isn't chosen, and just the chosen one can't be removed.
- Saving or removing a glass leaves every other glass to be screened, with the same verdict and
  mismatches.
- Each pasted line is blank, is the heading, is reported by its number or is among the readings. If
  one is reported, there's no curve. Telling a blank line or a heading, reading a line's numbers, and
  that good readings are accepted are only tested.

## What's checked as it runs

A saved study is checked as it's read. One that breaks a rule of its types, such as a process with
no bonding step, gives way to the first example. Saved materials are checked as they're read too.
The ranges on types, such as a temperature's, are checked wherever they aren't proved.

## What's only tested

Everything else: reading the catalog, inventing its curves and finding a partner's, passing what you
type and click to the rules, the words and figures on the page, drawing, dragging, saving, undo and
the CSV file. So are opening an earlier page's study, why a line is missing, and that nothing but
your own edits changes your materials. That labels don't touch rests on a generous guess at each
letter's width, and like the four rows it's measured only in Chromium, with the fonts at hand.

site/src/model.tests is a plain model of the rules above. It shares the catalog with the page, and
none of the rules' code, so keep the two apart. Tests compare it with:

- a curve's value at every degree and its mean expansion, for generated readings
- every row of the CSV file and its warnings, for generated studies, glasses and partners
- every row of the three lists and the warnings, after random use and after each of a series of
  random edits
- every point of the finalists' lines in all three charts, for a process that leaves their ranges

Other page tests expect figures that were worked out separately, in exact fractions.

## The code

| In site/src | What's there |
|-|-|
| rules/ | Curves, pasted readings, processes, mismatch, limits, verdicts and faults, with no page in them |
| catalog/ | The glasses, in glasses.csv, and the partners |
| study.stet, partner_choice.stet | What the researcher has chosen |
| materials.stet, entry.stet | Her own materials, and what she types into their form |
| workspace.stet, state.stet | The two together, and their saving and undo |
| charts/ | Scales, axes, labels and lines |
| views/ | The page's panels |

A name that's added to the catalog could clash with a saved material's, which would make them all
unreadable. So saved/ has a copy of the catalog too, and `stet check` asks you to confirm a change.

The page uses Stet's look, data table, sortable list and its drag helper, tabs, menus, dialog,
toasts, tooltips, shortcuts, icons and undo. It leaves out these parts:

- widgets/range_slider, since the limits are dragged on the plot itself, along two axes.
- extra/zoomable, since a drag on the plot draws limits, and couldn't also pan it.
- extra/panes, since the panels stack on a narrow screen, and the page scrolls as a whole.
- extra/code_view's field, for the readings. It numbers the lines, but the keys can only leave it by
  Escape, which closes the form, and its lines don't wrap on a phone.
- extra/data_table's grid, for the readings, since a paste that's wrong has to stay as it was typed.

Stet has no part for charts here, so those are drawn by hand in SVG.
