# Reviews

## 2027-01-07, at 91afc3a

Two bugs, both in where an essential name goes. None was found in `hide_below`.

### Bug 1. An essential name is sent across the map, while a lesser name takes its room nearby

```json
{"map": {"width": 480, "height": 360}, "widths": [480], "places": [
  {"name": "Epicenter", "x": 208, "y": 156, "width": 62, "height": 32, "essential": true,
    "overrides": [{"side": "above"}]},
  {"name": "Town", "x": 207, "y": 131, "width": 69, "height": 14}],
 "keep_clear": [{"name": "Fire", "x": 191, "y": 108, "width": 78, "height": 43}]}
```

**Right:** Epicenter's label is within 48 pixels beyond the gap. NOTES.md lets an essential name go
farther only "if the width would otherwise fail", and this one wouldn't. With `"essential": false`, the
program itself shows both names, with Epicenter at (128, 119), 13 pixels beyond the gap.

**Seen:** exit 0 and "2 of 2 names shown". Epicenter is at (0, 119), on the frame's left edge and 141
pixels beyond the gap. Town's label is at (113, 124), in the room that Epicenter would have had.

It needs no override. Here Epicenter is 138 pixels beyond the gap, at (213, 200). Without `essential`,
all three names are shown, and it's 43 beyond, at (72, 200).

```json
{"map": {"width": 320, "height": 240}, "widths": [320], "places": [
  {"name": "Epicenter", "x": 70, "y": 152, "width": 107, "height": 32, "essential": true},
  {"name": "Alma", "x": 143, "y": 169, "width": 61, "height": 14},
  {"name": "Bree", "x": 151, "y": 195, "width": 76, "height": 14}],
 "keep_clear": [{"name": "A", "x": 0, "y": 181, "width": 71, "height": 41},
  {"name": "B", "x": 94, "y": 107, "width": 80, "height": 50},
  {"name": "C", "x": 61, "y": 104, "width": 27, "height": 17}]}
```

On 136 of about 54,000 drawn maps, an essential name was beyond 48 pixels while it had room within them
that no essential or pinned name held. Some of those maps needed no areas.

### Bug 2. A width with a single place fails, though its name has room

```json
{"map": {"width": 320, "height": 240}, "widths": [320], "places": [
  {"name": "Epicenter", "x": 45, "y": 232, "width": 125, "height": 16, "essential": true}],
 "keep_clear": [{"name": "Fire", "x": 124, "y": 210, "width": 66, "height": 30},
  {"name": "Flood", "x": 0, "y": 174, "width": 69, "height": 49}]}
```

**Right:** the width is placed, with a line that passes between the two areas. NOTES.md says that an
essential name "may go anywhere in the frame, if the width would otherwise fail", and 767 positions keep
every rule. With `"overrides": [{"pin": {"x": 148, "y": -70}}]`, the program accepts one and exits with
0. README.md warns of needless failures on a width that's very tight, or where many essential places
share a point, but this map is over nine tenths empty.

**Seen:** exit 1, no coordinates, and "no room for Epicenter: blocked by the frame, the area Fire, the
area Flood".

A width with one essential name failed needlessly on 12 of the same 54,000 maps, with or without a
`side`. Each had at least two areas.

### For the owner to decide

README.md or NOTES.md allows each of these, but they could hurt.

- **An essential name can read as another dot's, and nothing says so.** On a 200 by 14 map, put an
  essential Epicenter at (3, 7) with a label of 60 by 14, and a Town that's too wide to show at (40, 7).
  "Epicenter" is set right beside Town's dot, and its line runs through that dot. That counts as clear.
  Should the results point out such a line?
- **Doubtful labels aren't marked either.** With every place on the earthquake map essential, Oakland
  and Orinda are doubtful at 300 px. The map as it's committed has none.
- **A name can be dropped on a map of three places where all would fit.** On a 130 by 40 map, take
  A (116, 15), B (120, 30) and C (40, 8), with labels 46, 49 and 66 wide and 14 tall. C is omitted.
  Pins at (-98, 2), (-54, -4) and (5, -7) show all three, within 48 pixels.
- **A map file that's a link is refused if it's in the results folder and leads out of it.** The same
  link works from any other folder. The message tells the editor to change package.stet.

### What was tried

- 44,000 drawn maps with forms, sides, pins, areas, large markers and `hide_below`, against a separate
  model that tries every pixel. There was no panic, and no placed width broke rule 6 or 10.
- 8,700 maps with the lesser names made too wide. No name was lost unless a more important one was
  gained (rule 7).
- 10,900 maps with every shown name made essential. None of them then failed.
- 45 maps of 100 to 3,000 places, with sides, many forms, large markers, wide gaps or 2,000 areas. The
  slowest took 6 seconds.
- Malformed, repeated and extreme values in `hide_below` and the overrides. Names with markup, control
  characters and line breaks. Extreme units, gaps and widths.
- A file cut short, a pipe, links, the results as input, the map file as a result, and six runs at once
  into one folder. Nothing was lost.
