# Reviews

The four bugs below are fixed, and so is pinning a label where the program put it. The other points
for the owner stay, as the limits in README.md.

## 2027-01-07, at 91afc3a

Two bugs, both in where an essential name goes. None was found in `hide_below`.

### Bug 1. An essential name is sent across the map, while a lesser name takes its room nearby

```json
{"map": {"width": 480, "height": 360}, "widths": [480], "places": [
  {"name": "Epicenter", "x": 208, "y": 156, "width": 62, "height": 32, "essential": true,
    "overrides": [{"side": "above"}]},
  {"name": "Town", "x": 207, "y": 131, "width": 69, "height": 14}],
 "keep_clear": [{"name": "Fire", "x": 191, "y": 108, "width": 78, "height": 43}]}
```

**Right:** Epicenter's label is within 48 pixels beyond the gap. NOTES.md lets an essential name go
farther only "if the width would otherwise fail", and this one wouldn't. With `"essential": false`, the
program itself shows both names, with Epicenter at (128, 119), 13 pixels beyond the gap.

**Seen:** exit 0 and "2 of 2 names shown". Epicenter is at (0, 119), on the frame's left edge and 141
pixels beyond the gap. Town's label is at (113, 124), in the room that Epicenter would have had.

It needs no override. Here Epicenter is 138 pixels beyond the gap, at (213, 200). Without `essential`,
all three names are shown, and it's 43 beyond, at (72, 200).

```json
{"map": {"width": 320, "height": 240}, "widths": [320], "places": [
  {"name": "Epicenter", "x": 70, "y": 152, "width": 107, "height": 32, "essential": true},
  {"name": "Alma", "x": 143, "y": 169, "width": 61, "height": 14},
  {"name": "Bree", "x": 151, "y": 195, "width": 76, "height": 14}],
 "keep_clear": [{"name": "A", "x": 0, "y": 181, "width": 71, "height": 41},
  {"name": "B", "x": 94, "y": 107, "width": 80, "height": 50},
  {"name": "C", "x": 61, "y": 104, "width": 27, "height": 17}]}
```

On 136 of about 54,000 drawn maps, an essential name was beyond 48 pixels while it had room within them
that no essential or pinned name held. Some of those maps needed no areas.

### Bug 2. A width with a single place fails, though its name has room

```json
{"map": {"width": 320, "height": 240}, "widths": [320], "places": [
  {"name": "Epicenter", "x": 45, "y": 232, "width": 125, "height": 16, "essential": true}],
 "keep_clear": [{"name": "Fire", "x": 124, "y": 210, "width": 66, "height": 30},
  {"name": "Flood", "x": 0, "y": 174, "width": 69, "height": 49}]}
```

**Right:** the width is placed, with a line that passes between the two areas. NOTES.md says that an
essential name "may go anywhere in the frame, if the width would otherwise fail", and 767 positions keep
every rule. With `"overrides": [{"pin": {"x": 148, "y": -70}}]`, the program accepts one and exits with
0. README.md warns of needless failures on a width that's very tight, or where many essential places
share a point, but this map is over nine tenths empty.

**Seen:** exit 1, no coordinates, and "no room for Epicenter: blocked by the frame, the area Fire, the
area Flood".

A width with one essential name failed needlessly on 12 of the same 54,000 maps, with or without a
`side`. Each had at least two areas.

### For the owner to decide

README.md or NOTES.md allows each of these, but they could hurt.

- **An essential name can read as another dot's, and nothing says so.** On a 200 by 14 map, put an
  essential Epicenter at (3, 7) with a label of 60 by 14, and a Town that's too wide to show at (40, 7).
  "Epicenter" is set right beside Town's dot, and its line runs through that dot. That counts as clear.
  Should the results point out such a line?
- **Doubtful labels aren't marked either.** With every place on the earthquake map essential, Oakland
  and Orinda are doubtful at 300 px. The map as it's committed has none.
- **A name can be dropped on a map of three places where all would fit.** On a 130 by 40 map, take
  A (116, 15), B (120, 30) and C (40, 8), with labels 46, 49 and 66 wide and 14 tall. C is omitted.
  Pins at (-98, 2), (-54, -4) and (5, -7) show all three, within 48 pixels.
- **A map file that's a link is refused if it's in the results folder and leads out of it.** The same
  link works from any other folder. The message tells the editor to change package.stet.

### What was tried

- 44,000 drawn maps with forms, sides, pins, areas, large markers and `hide_below`, against a separate
  model that tries every pixel. There was no panic, and no placed width broke rule 6 or 10.
- 8,700 maps with the lesser names made too wide. No name was lost unless a more important one was
  gained (rule 7).
- 10,900 maps with every shown name made essential. None of them then failed.
- 45 maps of 100 to 3,000 places, with sides, many forms, large markers, wide gaps or 2,000 areas. The
  slowest took 6 seconds.
- Malformed, repeated and extreme values in `hide_below` and the overrides. Names with markup, control
  characters and line breaks. Extreme units, gaps and widths.
- A file cut short, a pipe, links, the results as input, the map file as a result, and six runs at once
  into one folder. Nothing was lost.

## 2027-01-08, at 7fb19f1

Two more bugs: one in what's said to block a name, and a lesser one in an essential name's line. The
code hasn't changed since the review above, so its two are still open.

### Bug 3. The label that cost a name its place is left out of what blocked it

```json
{"map": {"width": 320, "height": 240}, "widths": [320], "places": [
  {"name": "Alma", "x": 23, "y": 20, "width": 96, "height": 14, "priority": 1},
  {"name": "Bree", "x": 27, "y": 3, "width": 63, "height": 14}],
 "keep_clear": [{"name": "Fire", "x": 45, "y": 4, "width": 66, "height": 52}]}
```

**Right:** Alma's label is among Bree's blockers. SPEC.md and rule 5 promise each omitted name with what
blocked it, and the frame and the area leave Bree room. Give Bree priority 2, or make Alma 999 wide, and
the program shows Bree at (0, 56), exactly where Alma's label was.

**Seen:** "omitted Bree: blocked by the frame, the area Fire", and just those two in `blocked_by`. That
tells the editor that no priority could bring Bree back, which is false.

It needs no area. Here Deal is blocked by the frame and three markers, and by no label. With Bree 999
wide, Deal is shown at (17, 33), exactly where Bree's label was.

```json
{"map": {"width": 320, "height": 240}, "widths": [320], "places": [
  {"name": "Alma", "x": 18, "y": 3, "width": 44, "height": 14, "priority": 3},
  {"name": "Bree", "x": 12, "y": 33, "width": 96, "height": 14, "priority": 2},
  {"name": "Cork", "x": 17, "y": 12, "width": 46, "height": 14, "priority": 1},
  {"name": "Deal", "x": 10, "y": 3, "width": 97, "height": 14}]}
```

The list can also blame only a lesser name, which reads as if priorities had been ignored. Here it's
"omitted Cork: blocked by the label of Bree, the frame, the area Fire". With Bree 999 wide, Cork is still
omitted. With Alma 999 wide, both Cork and Bree are shown. So Alma is what blocked it, and isn't listed.

```json
{"map": {"width": 320, "height": 240}, "widths": [320], "places": [
  {"name": "Alma", "x": 37, "y": 32, "width": 35, "height": 14, "priority": 3},
  {"name": "Bree", "x": 17, "y": 3, "width": 64, "height": 14},
  {"name": "Cork", "x": 10, "y": 3, "width": 59, "height": 14, "priority": 2}],
 "keep_clear": [{"name": "Fire", "x": 3, "y": 3, "width": 92, "height": 48}]}
```

Of 113,000 drawn maps of 2 to 9 places, most of them near an edge, 44,400 omitted a name. On 13,500, a
name's list had some labels, but left out one that kept it from room. On 2,900, a list had no label at all,
though only labels kept the name from its room. On 230, the only labels listed were of lesser names.

The earthquake map shows it too, at 300 px. Walnut Creek isn't among Orinda's 21 blockers. But take
away that one label, with the rest pinned where they are, and Orinda is shown.

### Bug 4. An essential name's line runs through another dot, though a free line misses it

```json
{"map": {"width": 320, "height": 240}, "widths": [320], "places": [
  {"name": "Epicenter", "x": 3, "y": 13, "width": 99, "height": 14, "essential": true},
  {"name": "Town", "x": 3, "y": 23, "width": 109, "height": 14}],
 "keep_clear": [{"name": "Fire", "x": 29, "y": 3, "width": 72, "height": 49}]}
```

**Right:** Epicenter's line misses Town's marker, since NOTES.md says that "one that crosses no marker is
preferred". The position (19, 52) is free and clear, and its line is only 3 pixels longer. With
`"priority": 1` in place of `essential`, the program puts Epicenter there and shows both names.

**Seen:** exit 0, and Epicenter at (0, 52). Its line goes from (3, 16) to (3, 52), through the center of
Town's dot, so it reads as Town's line. Town is omitted.

On 649 of the same 113,000 maps, a third of which had an essential place, such a line crossed a marker
while the name had a free, clear position within 48 pixels that crossed none.

### For the owner to decide

- **Pinning a label exactly where the program put it can fail the width.** A pin's line goes to the
  label's nearest point, and the program's own lines needn't. On a 320 by 240 map, take Alma (86, 3),
  Bree (100, 3) and Cork (74, 3), with priorities 2, 1 and 2, and labels 54, 62 and 95 wide and 14 tall.
  Cork is put at (122, 16). The pin `{"x": 48, "y": 13}` is that position, and gives "no room for Cork:
  blocked by the marker of Alma". The earthquake map at 320 px fails too, with every label pinned where it
  was. Should an editor always be able to keep a result?
- **README.md's "up to 3" seconds for 100 places doesn't hold on large widths.** With 60 to 90 essential
  places within a few pixels, and labels of two or three times the usual size, 3,840 px took 30 to 43
  seconds. At four times the size, 8,000 px took 79. At the usual size, up to 1,920 px, it held.
- **A failed width can report names that had room.** On maps that had been placed, one name was made
  essential and too wide to show. On 10 of roughly 15,000, other names were then reported with it.
- **The order of the list can decide whether a width fails.** Of 68,000 maps with 2 to 8 essential places
  close together, 10 failed and were placed in another order. All 10 had a `side`.
- **The results folder's layout.json can't be a link to a file elsewhere,** such as a published copy. The
  run exits with 3, and the message tells the editor to change package.stet.

### What was tried

- The blocker lists, and the preferences among lines, against a separate model that tries every pixel.
- 12,900 maps of up to 120 places, with frames from 1 to 2,500 pixels, no gap, exact ties and print-size
  labels, each again with some labels pinned. There was no panic, and no placed width broke rule 6 or 10.
  A name on a line often had free room for a better form on a line no longer, which rule 10 allows.
- Rule 7, on the placed ones of 18,900 more such maps. No name was lost unless a more important one was
  gained.
- Rule 15, against a build of 5f397cd, from before overrides. All 10,100 maps matched byte for byte.
- 10,000 places, each with a priority of its own, which took up to 10 seconds. A road of 2,000 areas.
- Joiners, emoji, noncharacters and blank lines in names. A byte order mark, UTF-16, repeated fields, and
  the largest priorities, markers and pins. Odd folder names, and a full or closed standard output.
