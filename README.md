# Matching Glass Finder

Glass that's bonded to another material can crack if the two shrink differently as they cool. This
page finds the glasses that shrink in step with that partner material, all through your heating
process. It screens a catalog of 48 glasses, and any that you've measured yourself. **The catalog's
data is made up,** so don't choose a real glass by it.

## Using it

The page is written in Stet, and has no server. Run `stet run --watch` in this folder, and open
http://127.0.0.1:8080. You'll need Node 22.15 or later.

The partner, the heating steps, the mismatch allowed, the limits on the plot and the pins make up
your *study*. A new browser starts with the first example, in which glass is bonded to silicon at
380 °C and later cooled to −40 °C, with 200 parts per million (ppm) allowed.

1. Look at the ranking. It says that 11 glasses have passed, 28 have failed and 9 are untested. The
   closest match is Aster 33, at 40.0 ppm.
2. Under "My materials", press "Add a glass". Name it `Melt 7`, and give it a density of `2.45`, a
   stiffness of `74` and a softening point of `971`. Paste these lines into "Readings". Each has a
   temperature in °C and a change of length in ppm.

   ```
   25, 0
   100, 225
   175, 480.5
   250, 755
   325, 1040
   400, 1340
   -50, -170
   ```

3. Press "Save". The glass's sheet opens, and says that it has passed, with a worst mismatch of
   21.0 ppm, stretched at 25 °C. Close the sheet. Melt 7 now ranks first of the 12 that pass.
4. Change "Cold test" to `-55`, and press Enter. Melt 7 moves to the untested list, since it was only
   measured down to −50 °C. Press Undo to bring it back.
5. Pin Melt 7 and Aster 33, to compare just their curves under "Finalists". Point at a chart, or tab
   to it and use the arrow keys, to read off each one's mismatch.
6. Press "Download CSV" to get all three lists, as glasses-for-silicon.csv.

You can also drag the heating steps, drag limits on the plot of density and stiffness, and press a
glass's name to see its sheet.

## The rules that must always hold

1. **Mismatch counts from the bond through every later step,** and at every temperature between them,
   so no reading is stepped over. It's the partner's change of length since the bond, less the
   glass's. A glass that has shrunk more than its partner is *stretched*, and one that has shrunk
   less is *squeezed*. Its *worst mismatch* is the larger of its greatest stretch and its greatest
   squeeze.
2. **A curve is never extended** below its coldest reading or above its hottest.
3. **Every glass is on exactly one list,** and the first of these that applies decides which.
   - It has *failed* if any step, even one before the bond, reaches its softening point. It then has
     no figure for its mismatch, of any kind.
   - It's *untested* if the bonded pair leaves the measured range of its curve or the partner's.
   - It has *failed* if its worst mismatch is over what's allowed, or if it's outside the plot's limits.
   - Otherwise it has *passed*, even if it's exactly on a limit.
4. **An untested glass's "at least" figure rests on measurements alone.** It's the largest mismatch
   over those temperatures of the bonded pair at which both curves were measured, so measuring beyond
   a curve's ends never lowers it. There's none if either curve misses the bond.
5. **Your materials are judged just as the catalog's are.** An unchanged copy gets its original's
   verdict and figures, and adding one amount to all of a curve's readings changes neither. No change
   to one glass touches another's verdict, figures or pin.
6. **A material's mean expansion comes from its own curve alone,** whatever the study.
7. **Every pin and the chosen partner name a material that exists.** They follow a new name, removing
   a glass frees its pin, and the chosen partner can't be removed.
8. **The page changes your materials only when you add, edit or remove one, undo or redo.** An edit is
   saved only if its material is just as it was when the form opened. The catalog's never change.
9. **During a drag, nothing else changes,** and undo and redo do nothing. A step that's lifted by the
   keys or a tap counts as being dragged. What another tab saves meanwhile is kept.
10. **Whatever an earlier version of the page saved still opens.**

Rules 7 and 8 depend on the browser's storage, which can fail as the known limits say.

## The other rules

**Curves and figures**

- At each whole degree, a curve has the value of the straight line between the neighboring readings,
  to the nearest 0.1 ppm, and it's straight between whole degrees. The catalog's readings are 10 °C
  apart, and yours can be at any spacing.
- A mean expansion is a curve's growth from 20 to 300 °C, over 280, in ppm/°C with two decimals. It's
  shown on a glass's sheet, under the choice of partner and in the form. A curve that doesn't cover
  that range can be saved, but has none, and the page says why.
- In both, a half is rounded toward the greater number, and zero has no sign.
- Of equal mismatches, the coldest is the one given.

**The process and the limits**

- A process has up to 12 steps, in whole degrees from −100 to 900 °C. One is the bond, which can't be
  removed. How long a step lasts plays no part.
- No cooling step is assumed. The page warns if the bonded pair never gets down to 30 °C, and offers
  to add a step if there's room. It also warns if the pair never leaves the bonding temperature.
- The mismatch allowed is a whole number from 1 to 20000 ppm, and a blank allows any.
- What you type counts once you press Enter or leave the field. These fields refuse 20.0.
- A step's dot keeps its temperature until you've pulled it 5 pixels up or down. From then on, that
  drag goes in tens of degrees.
- A limit stops at the end of the plot. At the opposite limit, it stops if it's moved by the arrow
  keys, and trades places if it's dragged. A new box that couldn't hold a dot is ignored.
- Escape gives up a drag. A press outside the list puts back a step that's lifted by the keys or a
  tap, and if that press is on Undo or Redo, it does nothing more.

**The lists**

- Each list has the smallest worst mismatch or "at least" figure first, and glasses with no figure
  last. Ties go in the catalog's order, and yours follow in the order added, as your partners do in
  the choice of partner. Editing doesn't change that order.
- A reason names every fault: softening, each curve that falls short, a figure that's over the
  allowance, and each limit on the plot. The one that decided the list comes first, in bold. In a row,
  a reason of over 100 letters gives way to that fault and a link to the sheet.
- A sheet gives the greatest stretch and squeeze, or says "Never stretched" or "Never squeezed". If a
  glass is squeezed at its worst and stretched anywhere, its row adds "also stretched". For an untested
  glass, its row and its sheet say "also stretched at least".
- An "at least" figure of zero has no direction, and reads "no strain so far".
- A row of the CSV file has the whole reason, the direction of the worst mismatch (blank at zero), the
  greatest stretch and squeeze (0.0 if there's none), the "at least" figure and the mean expansion.
  An untested glass has no direction, stretch or squeeze there. Each figure is a bare number with a
  plain hyphen, or blank. The study follows, with the partner's mean expansion and any warnings.

**The finalists**

- You can pin up to five glasses, whatever their verdicts, and each keeps a color of its own. With
  nothing pinned, the first three that passed stand in.
- Finalists go by their worst mismatch. Those with none come last, in the catalog's order, even if
  they have an "at least" figure.
- One that hasn't passed has dashed lines and a note. If it softens, its card keeps "Failed, softens"
  while a chart is read.
- If a line is missing, or would be only a point, it has no key. A note says why, and names each
  material that wasn't measured at the bond, except in one case that's among the known limits.

**Your materials**

- You can have up to 20 glasses and 10 partners, and can copy any material. A copy starts with no
  name, and adding a partner doesn't choose it.
- A name has 1 to 30 characters, without its outer spaces. It can't be that of another of its kind,
  including the catalog's, whatever the capitals, and any run of white space counts as one space.
  A name that an earlier page saved, and that clashes only by its spacing, stays until you edit that
  material. If both are yours, only the first that you edit needs a free name.
- A glass has a density of 2.00 to 4.20 g/cm³, a whole stiffness of 40 to 110 GPa and a whole
  softening point of 0 to 2000 °C. Its family is "My glass", and it has no composition.
- There are two or more readings, in any order. A line has a whole temperature from −100 to 900 °C
  that no other line has, and then a change of length from any zero, within ±100000 ppm, with one
  decimal at most. A tab, a comma, a semicolon or spaces can come between them. Blank lines are
  skipped, and so is the first line that isn't blank, if it begins with a letter.
- In the form, a whole number may be written as 20.0. A change of length of 1.200 is refused, since
  it may mean twelve hundred, and so are 1e3 and a decimal comma.
- The form counts only the good readings, and gives their mean expansion once there are two.
- If anything is wrong, nothing is saved. The form keeps what you typed and says what's wrong, naming
  the first five bad lines by their place among all the lines. Escape and Cancel close it, and a
  click outside doesn't.
- If another tab has changed, renamed or removed the material that you're editing, the form says that
  before anything else. A second save adds it as a new one, which needs a free name and room.
  Changes to the study, or to other materials, don't stop a save.

**Saving and undo**

- The browser saves one study, and apart from it your materials, and all its tabs share them. An
  example asks before it replaces a study of your own, and leaves your materials alone.
- Each change is one step to undo, by the button or by Ctrl+Z, until the page is reloaded or another
  tab changes something. In a field of the study, Ctrl+Z first takes back what you haven't entered.
- Saved work is checked as it's read. A study that can't be read gives way to the first example. If
  your materials can't be read, the page says so, frees their pins, and chooses silicon if the
  partner was yours.

**Layout**

- The page fits any window from 360 pixels wide. On a phone, a reason has its row's width, and on a
  laptop four rows fit, unless a long name of yours makes them taller.
- A chart's labels don't touch each other or its heading. "Step by step" leaves out names first, and
  then temperatures between the first and the last.
- No line breaks between a number and its unit, or within ppm/°C.
- The bars on a sheet end at 900 °C, or at the softening point if that's hotter.

## What's proved, and what's only tested

`stet prove` proves the following for any curves, process and limits, whenever the code gives an
answer. No claim says that it never panics, or covers what the page shows.

- **Rules 1 to 4** are proved, along with a curve's values, the choice of the coldest, and when a
  glass is called "stretched", "squeezed" or "also stretched". No fraction of a degree has a larger
  mismatch than the worst. The figure after "also stretched" is only tested.
- **Rules 5 and 6** are proved, along with a mean expansion's value and when there's none. That a
  copy's form starts with its original's figures and readings, and that the page and the file show
  the right material's mean, are only tested.
- **Rule 7** is proved, and so is that a new partner isn't chosen.
- **Of rule 8,** it's proved that a refusal changes nothing, and that saving or removing a material
  changes no other. Given an accepted name, a new one goes last just when there's room, and an edit
  takes its original's place just when that's unchanged. That the form hands over the right original,
  and that nothing else changes your materials, are only tested.
- **Of rule 10,** it's proved that the check on saved materials accepts any that the page can hold.
  Writing and reading their text, and opening an earlier page's, are only tested.
- **The lists** are proved to be judged by your study, and to be in order. A reason has a sentence for
  each fault and for no other, and the deciding one is first. Its wording is only tested.
- **Editing the process, a limit or a pin** is proved to make just that change, unless the rules
  refuse it or the step is gone. When each warning comes, which glasses are finalists, their order
  and their distinct colors are proved too.
- **A chart's line** is proved to cover just what was measured of the span it's asked for, with a
  corner at every bend and the exact value at every whole degree. It starts from the bond, so a curve
  that misses the bond has none. "Step by step" has such a line for each later step. Which curves and
  span a chart asks for, where a temperature falls between two steps, and the pixels are only tested.
- **No two names of a kind** can be the same. That capitals and spacing make no difference, and that
  an unused name is accepted, are only tested.
- **No pasted line is lost.** Each is skipped, reported or among the readings, and one report means no
  curve. Which lines are skipped, how numbers are read, and that good readings are accepted are only
  tested.

Everything else is only tested, including rule 9, undo, the browser's storage, a second tab, reading
the catalog, the form's messages, why a line is missing, the CSV file and the layout. The ranges on
types, such as a temperature's, are checked as the page runs wherever they aren't proved.

`stet test` needs Chromium. It compares curves, the lists, the CSV file and the charts' points with
site/src/model.tests, a plain model of these rules, for generated studies and after random use. Other
tests expect figures that were worked out separately, and one follows the example above.

## Known limits

**Readings and figures**

- Nothing checks the readings' unit, so `25, 0` and `400, 0.1` in percent save as a glass that hardly
  expands, with no mean expansion to give that away.
- A first reading that begins with a letter, such as `RT, 0`, is skipped as a heading, and only the
  count and the range show it.
- An "at least" figure can fall when you add a reading between two others.
- A glass of which nothing is known can lead the untested list, at 0.0 ppm, if its curve and the
  partner's share only the bonding temperature.
- If one of those curves ends at the bond and the other starts there, the finalist can be missing
  from the charts of mismatch, with no word that it has no line.
- Names that only look alike, such as with a Latin and a Cyrillic A, count as different.

**Losing work**

- Removing a material doesn't ask first, and a reload or a change in another tab makes it final.
- Escape throws away a filled form without asking.
- A saved study that can't be read is replaced without a word.
- The notice about unreadable materials goes once you save a new one, and the page offers no way to
  get the old text back.
- When the storage is full, a change may last only until a reload, and renaming the chosen partner
  can be half saved, which leaves it with its old name and the study on silicon, with no word of that.
- If two tabs change the study at the same moment, the later change can erase the earlier.

**Pointers and screens**

- A click that ends some typing is lost if the new value moves the row that you clicked.
- On a touch screen, typing that you haven't entered outlasts a drag of the same step's dot, and then
  overrules it.
- The page doesn't say that dragging a step's dot rounds its temperature.
- On the plot, an unchanged copy's dot is hidden under its original's, and a dot on the edge can't be
  clicked.
- A tap on a finalists' chart shows a reading only while the finger is down.
- In high contrast, the cards lose their colors and some keys vanish, so nothing says which line is
  which finalist's.
- At 320 pixels wide, the page scrolls sideways.
- Stet's pages are experimental, and this one has been tried only in Chromium, with the fonts at hand.

## For the next programmer

`stet release` writes the site to site/dist. The code is in site/src.

| Where | What's there |
|-|-|
| rules/ | Curves, typed numbers, pasted readings, processes, mismatch, limits, verdicts and faults |
| catalog/ | The glasses, in glasses.csv, and the partners |
| study.stet, materials.stet, workspace.stet | The study, your materials, and the two together |
| subject.stet, typing.stet | What a material's form is about, and its checks and its save |
| state.stet | Saving and undo |
| drags.stet | What counts as a drag, and what waits for one |
| words.stet, report.stet | The page's wording, and the CSV file |
| charts/, views/ | The charts' geometry and lines, and the page's panels |
| testing/ | The helpers that tests share |

Keep model.tests, the other plain models and the spec functions apart from the code that they check,
so that one slip can't change both. A name that's added to the catalog could clash with a saved
material's, which would make them all unreadable, so `stet check` asks you to confirm such a change.

The page uses Stet's look, data table, sortable list and its drag helper, tabs, menus, dialog,
toasts, tooltips, shortcuts, icons and undo. Stet has no part for charts here, so those are drawn by
hand in SVG. These parts were left out:

- widgets/range_slider doesn't fit, since the limits are dragged on the plot itself, along two axes.
- extra/zoomable doesn't, since a drag on the plot draws limits, and couldn't also pan it.
- extra/panes doesn't, since the panels stack on a narrow screen, and the page scrolls as a whole.
- extra/code_view's field would number the readings' lines, but the keys can only leave it by Escape,
  which closes the form, and its lines don't wrap on a phone.
- extra/data_table's grid doesn't suit the readings, since a wrong paste has to stay as it was typed.
