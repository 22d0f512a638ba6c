# Matching Glass Finder

Glass that's bonded to another material can crack if the two shrink differently as they cool. This
page screens a catalog of 48 glasses against a partner material and a heating process. **All the
data is made up,** so don't choose a real glass by it.

1. Pick the partner. Type or drag the heating steps, and mark the one where the parts are bonded.
2. Read the ranking. A glass that has failed or is untested says why, and its name opens its sheet.
3. Drag limits on the plot of density and stiffness. The arrow keys move an edge too, and Escape
   gives up a drag.
4. Pin up to five finalists, and compare their curves by temperature or step by step.

The study is saved in the browser, and each change can be undone. The lists download as CSV.

It's written in Stet, whose pages are experimental. It has no server, and has been tried only in
Chromium.

    stet run --watch    # serves it at http://127.0.0.1:8080
    stet test           # needs Node 22.15 or later, and Chromium
    stet prove
    stet release        # writes the site to site/dist

## Its rules

- **Mismatch** is the partner's change of length since the bond, less the glass's, in parts per
  million. It counts from the bonding temperature through every later step, and at every
  temperature between them. A curve is straight between its readings, which are 10 °C apart.
- **A curve is never extended** beyond its measured range.
- **Every glass is on exactly one list.** The first of these that applies decides which:
  1. *Failed,* if any step reaches its softening point.
  2. *Untested,* if the bonded pair leaves the measured range of its curve or the partner's.
  3. *Failed,* if its worst mismatch is over what's allowed, or it's outside the limits on the plot.
  4. *Passed.* A glass that's exactly on a limit passes.

The brief leaves some things open, and this is how they were decided:

- A glass that both softens and lacks measurements has failed, since no curve is needed to know
  that. An untested glass stays untested when it's outside the plot's limits.
- A step before the bond can soften a glass. It adds no mismatch, and needs no measurements.
- No cooling step is assumed. If the bonded pair never gets down to 30 °C, the page warns of that,
  and offers to add one.
- The brief ranks without a cutoff. "Mismatch allowed" adds one, and leaving it blank takes it away.
- A process has up to 12 steps, in whole degrees from −100 to 900 °C. How long a step lasts plays no
  part.

## What's proved

These hold for any curves, process and limits, whenever the code gives an answer. The claims are in
site/src/rules.

- A curve goes through each of its readings, and has no value outside its measured range.
- The worst mismatch is one that the bonded pair really meets, and it meets none that's larger, even
  at a fraction of a degree. There's no figure just when a curve doesn't cover the process.
- Each glass gets the verdict that the four rules above give it.
- A glass that has passed is below its softening point, was measured, and is within the mismatch
  allowed, at every whole degree that the bonded pair goes through.
- The three lists together have each glass just as often as the catalog does. In each, the smallest
  mismatch comes first, and glasses with no figure come last.
- Adding, removing or moving a step never changes which step is the bond.
- No two pinned glasses share a color.

The claims and the code share a few one-line helpers, such as `Curve.measured`, which says where a
curve's range ends, and `Process.bonding`. Those are only tested.

## What's only tested

Everything else: reading the catalog and inventing its curves, passing your choices to the rules,
the order of ties, the words and figures on the page, the charts, dragging, saving, undo and the CSV
file. The page tests read the lists and the charts back, and compare them with figures that were
worked out separately, in exact fractions.

## The code

| In site/src | What's there |
|-|-|
| rules/ | Curves, processes, mismatch, limits and verdicts, with no page in them |
| catalog/ | The glasses, in glasses.csv, and the partners |
| study.stet, state.stet | What the researcher has chosen, and its saving and undo |
| charts/ | Scales, axes and lines |
| views/ | The page's panels |

The page uses Stet's look, data table, sortable list and its drag helper, tabs, menus, dialog,
toasts, tooltips, shortcuts, icons and undo. It leaves out these parts:

- widgets/range_slider, since the limits are dragged on the plot itself, along two axes.
- extra/zoomable, since a drag on the plot draws limits, and couldn't also pan it.
- extra/panes, since the panels stack on a narrow screen, and the page scrolls as a whole.

Stet has no part for charts here, so those are drawn by hand in SVG.
