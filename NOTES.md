# Notes

## Open questions
None.

## Rules that must always hold
README.md says when a label is *doubtful*. A name's *room* is any whole-pixel position, in any of its
forms, that's beside its marker or on a line, and at most 48 pixels beyond the gap. A position is room
only if it obeys the name's `form` and `side`, and no pinned label or its line is in the way.

1. No label overlaps another, covers a marker or an area to keep clear, or leaves the frame, by even
   one pixel. It keeps the gap from every marker and every other label.
2. Pointer lines never cross or touch each other, and never run through another label.
3. An essential place is never dropped or hidden. A width that can't hold it is reported as failed.
4. A place is shown only by its name or by a short form that I approved, at the size that I gave.
5. Every name is on the map, or in the omitted list with what blocked it, or listed as hidden. The listed
   things alone leave an omitted or unplaced name no room, even without the labels and lines of less
   important, unpinned names.
6. No name is omitted, or reported as unplaced, while it has room that's free or held only by less
   important names. Before a width fails for an essential name, its room is the whole frame.
7. Less important names never cost a more important one, unless they're pinned. Take any width and any
   priority, and make every less important, unpinned name too wide to show, with all markers kept.
   Each name that's shown then is also shown on the real map, unless it gave way there to a more
   important name. That one needn't stay in the room that it took.
8. A label at exactly the gap from its own marker has no line. Any other is joined to it by a line from
   the dot's rim to the label's point nearest the dot's center.
9. An unpinned label stays within 48 pixels beyond the gap, unless its name is essential and the width
   would otherwise fail. That name may go anywhere in the frame, not always to the nearest position, and
   never just to be clear. It never stays far while it has room nearby that's free, or held only by names
   that are neither essential nor pinned. It takes that room whenever it opens, even by another name's
   move to be clear or to save a lesser one, and a name that's then dropped has given way to it.
10. A line passes over no marker but those that overlap its own, unless its name is essential. An unpinned
    essential name's line does so only if, with the others where they are, the name has no free room
    within 48 pixels, at least as clear, that avoids it. So it may do so just to be clear, or to stay near.
11. No unpinned name stays at one step while, with the others where they are, it has free room for a
    better one. From best to worst, a name is:
    1. clear and beside its marker, in the best form that allows it;
    2. clear and on a line;
    3. doubtful and beside its marker, in the best form that allows it;
    4. doubtful and on a line;
    5. omitted.
12. A name is never dropped, and a width never fails, to avoid doubt.
13. A placed width obeys every override, and each pin to the pixel. No override is an exception to
    rules 1 to 4 or 8.
14. A pinned label is never moved or dropped. Pins are taken from most to least important, and one that
    breaks a rule, alone or with a pin already kept, fails the width. Only such pins are then reported.
15. Pinning any or all of a placed width's labels where they are, in the forms shown, never leaves a pin
    without room.
16. A place is hidden at a width exactly when it has `hide` there, or its priority is below that width's
    entry in `hide_below` and it's neither essential nor pinned there. The others are arranged as if it
    weren't in the file.

## Other rules
- An essential place outranks any priority. Among equals, the one listed first is placed first.
- On a failed width, an essential name gives up its room to an essential one of higher priority, and
  is the one that's reported.
- Priorities are ranks, and aren't added up: one name is worth more than any number of lesser ones.
- A dropped name's marker stays. A marker may hang over the frame or overlap other markers.
- A distance is the larger of the sideways and upright space between two boxes. One pixel in its own
  marker's favor makes a label clear.
- On a line, a shorter form is preferred if it saves over 30 pixels of line for each step down the
  list of forms.
- A line starts at a whole pixel: the rim's point is rounded toward the dot's center.
- An unplaced essential name's blockers cover the whole frame, so their list can be long.
- A pin's one blocker is the frame, an area or a marker if one is in its way, and otherwise a pin that
  was kept before it. So a pin that's moved off a marker may then be blocked by another pin.
- `"hide": false` is the same as leaving it out. An override's mistakes are refused even if it applies
  at no width.
- A name may have line breaks, which are printed as spaces. Two places may have the same name.
- The preview keeps a name's direction marks, and what's printed leaves them out.
- An unknown field, a repeated width, and a place or a scaling area that's off the map are refused.
  So are sizes above 1,000,000 pixels and map coordinates beyond 1e12.
- A run that's refused leaves the earlier results in place. layout.json is saved first, so a run that's
  killed or exits with 3 may leave it beside the earlier preview.
