# maplabels

maplabels arranges the place names on a news map at several screen widths, so that a map that reads
well on a desktop doesn't become a heap of names on a phone. You give it the points, the size of each
name, your approved short forms and your priorities. It moves a name, shortens it or connects it by a
line, and drops it only if it finds no room in any of those ways. It never drops a place that you call
essential, and reports the width as failed instead.

## Running it

The command takes a map file and a folder for the results. From the top of this project, build it and
try it on a map of an earthquake:

    stet build -o tmp/maplabels
    tmp/maplabels examples/quake.json tmp/quake

The second command prints how each width went, and what blocked each name that it omitted:

    300 px: 36 of 38 names shown, 5 shortened, 13 on a line
      omitted San Bruno: blocked by the label of San Mateo, the label of South San Francisco, the label of Daly City and 17 more
      omitted Orinda: blocked by the label of Piedmont, the label of Berkeley, the label of San Rafael and 20 more
    480 px: 38 of 38 names shown, 0 shortened, 0 on a line
    760 px: 38 of 38 names shown, 0 shortened, 0 on a line

It also saves two files in tmp/quake. `layout.json` has the coordinates for your page to draw, and
`preview.svg` is a picture that you can open in a browser.

It exits with 0 if every width holds its essential places and the labels that you pinned, and with 1 if
a width failed, though the others are still saved. It exits with 2 for a mistake in the input, and with
3 if the results couldn't be written.

## The map file

The map file is JSON. This one has two places, and two areas that labels have to keep clear of.

```json
{
  "map": {"width": 1000, "height": 800},
  "widths": [320, 760],
  "places": [
    {"name": "San Francisco", "x": 288, "y": 268, "width": 88.7, "height": 16, "essential": true,
      "short_forms": [{"text": "S.F.", "width": 25.7, "height": 16}]},
    {"name": "Oakland", "x": 417, "y": 237, "width": 52.1, "height": 16, "priority": 8}
  ],
  "keep_clear": [
    {"name": "Bridge closure", "x": 470, "y": 405, "width": 90, "height": 45},
    {"name": "Legend", "corner": "bottom_left", "x": 4, "y": 4, "width": 90, "height": 44}
  ]
}
```

| Field | Meaning |
|-|-|
| `map` | The artwork's size, in any unit. It's scaled to each of `widths`, which are in pixels. |
| A place's `x`, `y` | Its point, in the map's units from the top left. |
| A place's `width`, `height` | Its label's size in pixels, which is the same at every width. |
| `short_forms` | Approved short forms with their sizes, best first. Optional. |
| `priority` | A whole number. Higher ones are kept first. The default is 0. |
| `essential` | If true, the width fails rather than lose this name. |
| `marker_radius` | In whole pixels, from 1. The default is 3. |
| `overrides` | Your own decisions for the place, as below. Optional. |
| `keep_clear` | Rectangles in the map's units. One with a `corner` (`top_left`, `top_right`, `bottom_left` or `bottom_right`) is in pixels, measured inward from that corner. Optional. |
| `gap` | The pixels that a label keeps from markers and other labels. The default is 2. |
| `hide_below` | Hides the minor places at some widths, as below. Optional. |

## The results

`layout.json` has an entry in `widths` for each width, in whole pixels from the frame's top left.

- With `"status": "placed"`, the entry has `markers` (`x`, `y`, `radius`), `labels` (`text`, `x`, `y`,
  `width`, `height`, and for some a `pointer` with `from` and `to`, or `"pinned": true`) and `omitted`.
- With `"status": "failed"`, it has no coordinates, and `unplaced` lists the pins that have no room,
  or else the essential names that found none.
- With either, `hidden` lists any hidden places by `place` and `name`. They appear nowhere else.
- Each omitted or unplaced name has `blocked_by`, whose kinds are `label`, `pointer`, `marker`,
  `keep_clear` and `frame`. `place` and `area` are positions in your lists, counted from 0.
- Except for a pin, which has one blocker, the listed things alone leave the name no room. Labels and
  lines come first, and those of less important, unpinned names aren't listed.

`preview.svg` shows every width at its real size. Essential places are red, places without their
names are gray, and on a failed width a ring marks each name that found no room. Pinned labels have a
blue outline, and hidden places are left out.

## How names are chosen

Less important names never cost you a more important one, unless you pin them. A name that would be
shown if all the lesser, unpinned ones were too wide to show is shown with them too, unless it gave
way to a more important name. It may still be moved, shortened, put on a line or made doubtful to
save a lesser one.

A label is *doubtful* when another marker is as near to it as its own, or nearer, unless it's on a
line and at least 6 pixels beyond the gap. Markers of omitted names count, and markers that overlap
its own don't. A name is moved, shortened or put on a line, in that order, to make it clear.

**Doubtful labels can remain.** That happens when no form of the name has a free, clear position
within 48 pixels beyond the gap, with the other labels where they are. A name is never dropped, and a
width never fails, to avoid doubt.

An unpinned essential name has two freedoms that others don't:

- It may go more than 48 pixels beyond the gap, but only if it has no room nearer, other than room that
  essential or pinned names hold. A width fails for it only if it has no free room in the whole frame.
- Its line may pass over another dot, but only if no free room within 48 pixels, at least as clear,
  avoids that.

## Overruling the arrangement

A place's `overrides` can choose its form or its side, pin its label or hide it.

```json
"overrides": [{"side": "left"},
  {"widths": [300], "hide": true},
  {"widths": [480], "form": 1, "pin": {"x": 14, "y": -30}}]
```

An entry applies at its `widths`, and one without `widths` applies wherever no other does. Entries
aren't merged, so one with only `widths` leaves the place automatic there.

| Field | Meaning |
|-|-|
| `form` | Only this form may be shown. 0 is the full name, and short forms count from 1. |
| `side` | `left`, `right`, `above` or `below`. The whole label lies at least the gap beyond that edge of its marker. |
| `pin` | The label's top left corner, in whole pixels right of and below the dot's center, up to 1,000,000 either way. It shows the full name unless there's a `form`, and can't have a `side`. |
| `hide` | If true, the place has no marker or label, and the others are arranged as if it weren't in the file. It can't go with the three above, or on an essential place. |

With `form` or `side`, a name competes as usual, but only positions that obey count as room.

A pinned label is never moved or dropped, and may be doubtful. It has a line unless it's at exactly
the gap. Every unpinned name works around it, even if one is then omitted or the width fails. Pins are
taken from most to least important, and one that breaks a rule, alone or with a pin already kept, fails
the width. Only those pins are then reported, each with one thing that's in its way:

    300 px: FAILED, no room found for 1 pinned name
      no room for Castro Valley: blocked by the marker of Dublin

**To keep a result,** pin any or all of its labels where they are, in the forms shown. The pin is the
label's `x` and `y` in `layout.json`, less its marker's. Those pins always have room, since every line
goes from the dot's rim to the label's point nearest the dot's center, pinned or not.

## Hiding the minor places

To hide the minor places at some widths, add this at the top level of the map file:

```json
"hide_below": [{"width": 300, "priority": 3}, {"width": 480, "priority": 1}]
```

At an entry's width, places whose priority is below the entry's are hidden, just as by `hide`. A place
at exactly that priority stays. Each width has to be one of the map's, and may be given only once.

**Essential places stay, and so do places that are pinned at that width,** whatever their priority. A
`form`, a `side` or `"hide": false` doesn't bring a place back.

## What is proved and what is only tested

Here a label is a box of the size that you gave, since the program never measures text. A marker is
the square around its dot.

**These rules are checked on every run, by a check that's proved to miss nothing.** If a placed width ever broke one
of these rules, the program would stop with an error and save nothing.

- No label overlaps another label, a marker or an area to keep clear, or leaves the frame, by even one
  pixel. Each keeps the gap from every marker and every other label.
- A label with no line is right beside its own marker, at exactly the gap. It may be just as close to
  another marker.
- A line starts on its own marker, inside the frame, and ends at the near edge of its own label.
- A label is at most 48 pixels beyond the gap, both sideways and up or down, so a slanted line can be
  longer than that. An essential or pinned name passes the check at any distance.
- No line crosses or touches another line, or another label. A line touches an area only if its own
  marker does. It touches another marker only if the two markers overlap, or the name is essential.
- A width that's placed shows every essential name and every pinned one.
- Each label obeys its `form` and `side`. A pinned one is at its pin to the pixel, and has a line
  exactly when it's beyond the gap.
- Each label has the size of the name or short form that it shows.

**The following is proved,** from the map as it was read to the text that's saved as `layout.json`.

- Each of your widths is saved, in your order. A placed one was checked against your own map: every
  area, your gap, and every place that isn't hidden there, with its short forms and its override.
- The frame's height and each point are scaled to the nearest pixel. Label sizes round up, and areas
  round outward. Scaling uses 64-bit floating point, with its tiny errors.
- `layout.json` has exactly the frame, markers, labels, texts and lines that passed the check. So in
  its own numbers, no label overlaps another, covers a marker or leaves the frame, and no lines cross.
- A place is saved as hidden exactly when it has `hide` at that width, or is below that width's
  `hide_below` priority and is neither essential nor pinned there.
- On a placed width, no essential place is hidden, and nor is one that's pinned there.
- Just the labels that you pinned are saved as pinned.
- Each `place` number is that place's position in your list, counting the hidden places too.
- A placed width's omitted list has every name that's neither shown nor hidden, and no other.
- A failed width names at least one place. Either all of those are pinned, or all are essential and
  unpinned.
- Every omitted or unplaced name has at least one blocker. This too is checked on every run: the
  program would stop with an error if it found none.

The proofs cover only what's saved. They don't say that a name had to be omitted, that a width had to
fail, or that the program never stops with an error.

**The rest is only tested.** The tests check these things on examples, and most of them on randomly
drawn maps too, but nothing proves them.

- The program reads the file's JSON, refuses mistakes, saves the results in your folder and exits with
  the right code.
- The preview shows what `layout.json` says, and the printed summary is right.
- Each blocker that's listed is really in the way, and together they leave the name no room.
- A pin fails a width only if it has no room when the pins are taken in order of importance.
- Every line goes from the dot's rim to the label's nearest point, and an unpinned label at exactly the
  gap has none. Labels can be pinned where they are.
- An essential name goes far away, or has its line over another dot, only as described above.
- Hiding a place arranges the others just as deleting it would, and `hide_below` changes nothing at a
  width that it doesn't name.
- Less important names never cost a more important one. The tests excuse a lost name only if a more
  important one that's newly shown, or newly within 48 pixels, is in its way, or has pushed another such
  name into its way.
- The same file always gives the same results, and one width's results don't depend on the other widths.
- No name is omitted or unplaced while it has room that's free or held only by lesser names, at any pixel
  beside its marker or on a line. For an essential name, that means anywhere in the frame.
- No unpinned label is doubtful while there's free room where it would be clear.
- An unpinned name is beside its marker, in the best form that fits there, if it has free room there
  that's no less clear.
- Avoiding doubt costs no name. Room is found without regard to doubt, and labels are made clear
  afterward.
- The search finds room, prefers the better positions and passes the check. It solves all of the tests'
  packed maps that are built to have a solution.

## Limits

- Doubtful labels and lines over other dots aren't marked, so look at the preview of a crowded width.
- The search isn't exhaustive. A name can be dropped, or a width can fail, although some arrangement
  has room, above all if it's very tight or many essential places share a point. So the order of your
  list can decide whether a width fails, and a failed width can report names that might have fitted.
- A link that leads out of the results folder is refused, whether it's the map file or a result.
- Crowded essential names with large labels are slow, as the table below shows.
- Many essential places on one point are very slow on a huge width. A map with 60 of them, at a width of
  1,000,000 px, ran for over three minutes before it was stopped.

## How long it takes

These times were measured for one width, and a run takes their sum. Narrow, crowded widths are the
slowest.

| Map | Seconds |
|-|-|
| 100 places | under 1, or up to 15 if dozens of them are essential and crowded |
| The same crowd with labels of 2 to 4 times the usual size, at 3,840 to 8,000 px | up to about 80 |
| 10,000 places in clusters | 5 to 25 |
| 10,000 places, all essential, on a width that fails | 10 to 90, and `layout.json` can reach 350 MB |
| 10,000 places on one pixel | about 25 |
| 10,000 pins | about 1, or 6 with 5.5 GB of memory if every line crosses a map of 1,000,000 pixels |

10,000 places in clusters take about 35 seconds at widths 320, 760 and 1200 together.
slow/shapes.py times 36 such maps.
