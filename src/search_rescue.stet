// A name's spots are only a sample of its positions. So before it's left out, every pixel is tried.
part of search

// Returns whether any omitted name found room.
fn Search.rescue_any(edit self, sites: [Size]) -> Bool {
  var has_changed = false
  for site in sites {
    if not @may_have_room[site] or @board.chosen[site] is not none { continue }
    @may_have_room[site] = false
    if @rescue(site) { has_changed = true }
  }

  has_changed
}

// Shows an omitted name if it has room anywhere, and drops any lesser names that hold that room.
fn Search.rescue(edit self, site: Size) -> Bool {
  spot = room.for_omitted(@board, site, @options[site]) else return false
  @add_option(site, spot)
  @seize(site, spot)
  true
}
