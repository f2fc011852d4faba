// Names are moved out of doubt on a second board, which always shows the same names as the first.
// Lesser names look for room on the first, so a line or a short form that only avoids doubt never
// costs one of them its place.
part of search

// Brings the clarified board up to date, and gives each name there the best step that has free
// room. Returns whether that opened room for a name that lacked it, which has it on both boards.
fn Search.clarify(edit self, sites: [Size]) -> Bool {
  for site in @clarified.moves_to_match(@board, replace(edit @unclarified, [])) {
    @set_clarified(site, @board.chosen[site])
  }

  var has_gained = false
  while sites.any(site => @needs_review[site]) {
    for site in sites {
      if not @needs_review[site] { continue }
      if room.is_lacking(@clarified, site) {
        if @rescue_on_clarified(site) { has_gained = true }
      } else if room.for_shown(@clarified, site, @options[site]) is some(spot) {
        @set_clarified(site, spot)
      }

      @needs_review[site] = false
    }
  }

  has_gained
}

fn Search.rescue_on_clarified(edit self, site: Size) -> Bool {
  spot = room.for_lacking(@clarified, site, @options[site]) else return false
  @add_option(site, spot)
  dropped = @clarified.all_rivals(site, spot.label)
  for rival in dropped { @set_clarified(rival, none) }
  @set_clarified(site, spot)

  for other in @board.moves_to_match(@clarified, dropped + [site]) {
    @move(other, @clarified.chosen[other])
  }

  @keep_moves()
  true
}

// The name needs a review, and so do those that might use the room that it left.
fn Search.set_clarified(edit self, site: Size, spot: Spot?) {
  if @clarified.chosen[site] is some(left) {
    for other in @territories.all_near(left.label.bounds()) {
      if room.may_open(@clarified, other, site, left.label) { @needs_review[other] = true }
    }
  }

  @clarified.set(site, spot)
  @needs_review[site] = true
}
