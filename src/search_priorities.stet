// Names join the map one priority at a time, and each priority is finished before the next is
// looked at. So lesser names have no say in whether a name finds room. Later work may move it, but
// drops it only for a more important name.
part of search

// Don't follow this with more passes over the whole map. What they could still win for an important
// name would depend on which lesser names were there.
fn Search.place_by_priority(edit self) {
  order = copy @order
  for (start, end) in @priority_ranges() { @place_priority(order[..end], first_new: start) }
}

fn Search.place_priority(edit self, sites: [Size], first_new: Size) {
  @settle(sites, first_new)
  while @clarify(sites) { @settle(sites, first_new: sites.size) }
}

// Where each priority's names start and end in the order.
fn Search.priority_ranges(self) -> List<(Size, Size)> {
  sites = @board.scene.sites
  var ranges = List<(Size, Size)>(), start = 0
  for end in 1..=@order.size {
    // Essential names have their room already, and go with the highest priority.
    last = sites[@order[end - 1]]
    if end == @order.size or (not last.is_essential and last.outranks(sites[@order[end]])) {
      ranges.push((start, end))
      start = end
    }
  }

  ranges
}

// Adds the sites from `first_new` on to those before them. This leaves no attempt due, so adding
// names that fit nowhere changes nothing.
fn Search.settle(edit self, sites: [Size], first_new: Size) {
  newcomers = sites[first_new..]
  for site in newcomers { @admit(site) }

  for depth in pass_depths {
    @note_newcomers(newcomers)
    _ = @pass(sites, depth)
  }

  // Moves open gaps, so go on until none can be used. This ends, since each change either shows a
  // name or brings one near, at the expense of lesser ones only, or lowers the total cost.
  while @pass(sites, 0) {}
}

// Of the sites that are due, tries to show each omitted or far name near its marker, and then to
// give each shown one a better spot. Returns whether anything changed.
fn Search.pass(edit self, sites: [Size], depth: Size) -> Bool {
  var has_changed = false
  for site in sites {
    if room.is_lacking(@board, site) and @show(site, depth) { has_changed = true }
  }

  for site in sites {
    if @board.chosen[site] is none or not @agenda.take_off(:attempt, site) { continue }
    if @improve([site], depth) or (@slide(site) and @improve([site], 0)) { has_changed = true }
  }

  has_changed
}

// Returns whether the name found the room that it lacked: at one of its spots, or else at any
// pixel.
fn Search.show(edit self, site: Size, depth: Size) -> Bool {
  if @agenda.take_off(:attempt, site) {
    if @attempt(site, depth, none) or (@slide(site) and @attempt(site, depth, none)) { return true }
  }

  @agenda.take_off(:rescue, site) and @rescue(site, on: :working)
}
