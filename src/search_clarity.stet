// Names are moved out of doubt on a second board, which always shows the same names as the first.
// Lesser names look for room on the first, so a line or a short form that only avoids doubt never
// costs one of them its place.
part of search

// Brings the clarified board up to date, and gives each name there the best step that has free
// room. Returns whether that opened room for a name that lacked it, which has it on both boards.
fn Search.clarify(edit self, sites: [Size]) -> Bool {
  for site in @clarified.moves_to_match(@board, replace(edit @unclarified, [])) {
    @set_clarified(site, @board.chosen[site])
  }

  var has_gained = false
  while sites.any(site => @agenda.has(:review, site)) {
    for site in sites {
      if not @agenda.has(:review, site) { continue }
      if @review(site) { has_gained = true }

      // This comes last, since the name's own move doesn't call for another review.
      _ = @agenda.take_off(:review, site)
    }
  }

  has_gained
}

// Returns whether the name found room that it lacked.
fn Search.review(edit self, site: Size) -> Bool {
  if room.is_lacking(@clarified, site) { return @rescue(site, on: :clarified) }
  if room.for_shown(@clarified, site, @options[site]) is some(spot) { @set_clarified(site, spot) }
  false
}

// Makes these changes to the clarified board, and moves as many names on the working board as it
// takes to make them there too.
fn Search.change_both_boards(edit self, changes: [Change]) {
  for change in changes { @set_clarified(change.site, change.after) }
  for site in @board.moves_to_match(@clarified, changes.map(change => change.site)) {
    @move(site, @clarified.chosen[site])
  }
}

fn Search.set_clarified(edit self, site: Size, spot: Spot?) {
  @note_clarified_move(Move { site, before: @clarified.chosen[site] })
  @clarified.set(site, spot)
}
