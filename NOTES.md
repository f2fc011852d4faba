# Notes

## Open questions
- **Does a place's marker go when its name is dropped?** SPEC.md speaks of omitted names only, so
  every marker stays, and no label may cover it.
- **Is one important name worth more than several lesser ones?** Taken as yes: priorities are ranks,
  and aren't added up.

## Rules that must always hold
1. No label overlaps another, covers a marker or an area to keep clear, or leaves the frame, by even
   one pixel.
2. Pointer lines never cross or touch each other, and never run through another label.
3. An essential place is never dropped. A width that can't hold it is reported as failed.
4. A place is shown only by its name or by a short form that I approved, at the size that I gave.
5. Every name is either on the map or in the omitted list, with what blocked it.
6. A name is never left out just so that less important ones can stay.
