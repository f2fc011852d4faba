# Notes

## Open questions
None.

## Rules that must always hold
1. No label overlaps another, covers a marker or an area to keep clear, or leaves the frame, by even
   one pixel.
2. Pointer lines never cross or touch each other, and never run through another label.
3. An essential place is never dropped or hidden. A width that can't hold it is reported as failed.
4. A place is shown only by its name or by a short form that I approved, at the size that I gave.
5. Every name is on the map, or in the omitted list with what blocked it, or listed as hidden. The listed
   things alone leave an omitted or unplaced name no room, even without the labels and lines of less
   important, unpinned names.
6. No name is omitted, or reported as unplaced, while any of its forms has room that's free or held
   only by less important names. Room is any whole-pixel position beside the marker, or up to 48
   pixels beyond the gap with its line. In every rule, a position is room only if it obeys the name's
   `form` and `side`, and no pinned label or its line is in the way. Before a width fails for an
   essential name, its room is any such position in the whole frame.
7. Less important names never cost a more important one, unless they're pinned. Take any width and any
   priority, and make every less important, unpinned name too wide to show, with all markers kept.
   Each name that's shown then is also shown on the real map, unless it gave way there to a more
   important name. That one needn't stay in the room that it took.
8. A label keeps the gap from every marker and every other label.
9. A label at exactly the gap from its own marker has no line. Any other is joined to it by a line from
   the dot's rim to the label's point nearest the dot's center.
10. No unpinned name stays at one step while, with the others where they are, it has free room for a
    better one. From best to worst, a name is:
    1. clear and beside its marker, in the best form that allows it;
    2. clear and on a line;
    3. doubtful and beside its marker, in the best form that allows it;
    4. doubtful and on a line;
    5. omitted.

    A label is doubtful when another marker is as near to it as its own, or nearer, unless it's on a
    line and at least 6 pixels beyond the gap. Markers of omitted names count, and those that overlap
    its own don't. A distance is the larger of the sideways and upright space between two boxes.
    One pixel in its own marker's favor makes a label clear.
11. A name is never dropped, and a width never fails, to avoid doubt.
12. A placed width obeys every override, and each pin to the pixel. No override is an exception to
    rules 1 to 4, 8 or 9. A `form`, a `side` or `"hide": false` doesn't bring back a hidden place.
13. A pinned label is never moved or dropped. Pins are taken from most to least important, and one that
    breaks a rule, alone or with a pin already kept, fails the width. Only such pins are then reported.
14. Where a place is hidden, the others are arranged as if it weren't in the file.
15. A width that `hide_below` doesn't name gives the same results as without it.
16. At the width of an entry in `hide_below`, each place whose priority is below the entry's is hidden,
    just as by `hide`, unless it's essential or pinned there. The entry hides no other place.
17. Pinning any or all of a placed width's labels where they are, in the forms shown, never leaves a pin
    without room.
18. An unpinned essential name's line passes over a marker that doesn't overlap its own only if, with the
    others where they are, the name has no free room within 48 pixels, at least as clear, that avoids this.
19. No unpinned essential name stays more than 48 pixels beyond the gap while it has room within them that's
    free, or held only by names that are neither essential nor pinned.

## Other rules
- An essential place outranks any priority. Among equals, the one listed first is placed first.
- On a failed width, an essential name gives up its room to an essential one of higher priority, and
  is the one that's reported.
- Priorities are ranks, and aren't added up: one name is worth more than any number of lesser ones.
- A dropped name's marker stays, and no label may cover it.
- A name that's already placed may be moved, shortened, put on a line or made doubtful to save a
  lesser one.
- On a line, a shorter form is preferred if it saves over 30 pixels of line for each step down the
  list of forms.
- A marker is the whole square around its dot. It may hang over the frame or overlap other markers.
- Label sizes round up, points round to the nearest pixel, and areas round outward.
- An unpinned label stays within 48 pixels of its marker, beyond the gap. An essential one may go
  anywhere in the frame, if the width would otherwise fail, and needn't be at the nearest such
  position. It never goes there just to be clear.
- A far essential name takes its room nearby whenever that opens, even if it opens because another name
  moved to be clear or to save a lesser one. A name that's dropped then has given way to it.
- A line starts at a whole pixel: the rim's point is rounded toward the dot's center.
- A line doesn't cross an area to keep clear, unless its own marker is in that area or touches it.
- A line doesn't pass over another marker, unless that overlaps its own or its name is essential.
  An essential name's line may do so just to be clear, or to stay within 48 pixels.
- An unplaced essential name's list covers the whole frame, so it can be long.
- A pin without room has one blocker: the frame, an area or a marker if one is in its way, and
  otherwise a pin that was kept before it. So a pin that's moved off a marker may then be blocked by
  another pin.
- `"hide": false` is the same as leaving it out. An override's mistakes are refused even if it applies
  at no width.
- A failed width lists its hidden places too.
- A name may have line breaks, which are printed as spaces. Two places may have the same name.
- The preview keeps a name's direction marks, and what's printed leaves them out.
- An unknown field, a repeated width, and a place or a scaling area that's off the map are refused.
  So are sizes above 1,000,000 pixels and map coordinates beyond 1e12.
- The same file always gives the same results. Each width is arranged on its own.
- A run that's refused leaves the earlier results in place. layout.json is saved first, so a run that's
  killed or exits with 3 may leave it beside the earlier preview.
