// Names are moved out of doubt on a second board, which always shows the same names as the first.
// Lesser names look for room on the first, so a line or a short form that only avoids doubt never
// costs one of them its place.
part of search

// Brings the clarified board up to date, and gives each name there the best step that has free
// room. Returns whether that opened room for a name that lacked it, which has it on both boards.
fn Search.clarify(edit self, sites: [Size]) -> Bool {
  for site in @clarified.moves_to_match(@board, replace(edit @unclarified, [])) {
    @set_clarified(site, @board.chosen[site])
  }

  var has_gained = false
  while sites.any(site => @needs_review[site]) {
    for site in sites {
      if not @needs_review[site] { continue }
      if room.is_lacking(@clarified, site) {
        if @rescue(site, on: :clarified) { has_gained = true }
      } else if room.for_shown(@clarified, site, @options[site]) is some(spot) {
        @set_clarified(site, spot)
      }

      @needs_review[site] = false
    }
  }

  has_gained
}

// Makes these changes to the clarified board, and moves as many names on the working board as it
// takes to make them there too.
fn Search.change_both_boards(edit self, changes: [Change]) {
  for change in changes { @set_clarified(change.site, change.after) }
  for site in @board.moves_to_match(@clarified, changes.map(change => change.site)) {
    @move(site, @clarified.chosen[site])
  }
}

// The name needs a review, and so do those that might use the room that it left.
fn Search.set_clarified(edit self, site: Size, spot: Spot?) {
  if @clarified.chosen[site] is some(left) {
    for other in @territories.all_near(left.label.bounds()) {
      if room.may_open(@clarified, other, site, left.label) { @needs_review[other] = true }
    }
  }

  @clarified.set(site, spot)
  @needs_review[site] = true
}
