// Names join the map one priority at a time, and each priority is finished before the next is
// looked at. So lesser names have no say in whether a name finds room. Later work may move it, but
// drops it only for a more important name.
part of search

// Don't follow this with more passes over the whole map. What they could still win for an important
// name would depend on which lesser names were there.
fn Search.place_by_priority(edit self) {
  order = copy @order
  for (start, end) in @priority_ranges() { @place_priority(order[..end], first_new: start) }
}

fn Search.place_priority(edit self, sites: [Size], first_new: Size) {
  @settle(sites, first_new)
  while @clarify(sites) { @settle(sites, first_new: sites.size) }
}

// Where each priority's names start and end in the order.
fn Search.priority_ranges(self) -> List<(Size, Size)> {
  sites = @board.scene.sites
  var ranges = List<(Size, Size)>(), start = 0
  for end in 1..=@order.size {
    // Essential names have their room already, and go with the highest priority.
    last = sites[@order[end - 1]]
    if end == @order.size or (not last.is_essential and last.outranks(sites[@order[end]])) {
      ranges.push((start, end))
      start = end
    }
  }

  ranges
}

// Adds the sites from `first_new` on to those before them. This leaves none of them due, so adding
// names that fit nowhere changes nothing.
fn Search.settle(edit self, sites: [Size], first_new: Size) {
  newcomers = sites[first_new..]
  for site in newcomers {
    territory = @territory(site) else continue
    @territories.add(site, territory)
    @may_have_room[site] = true
    @unclarified.push(site)
  }

  for depth in pass_depths {
    for site in newcomers { @is_due[site] = true }
    _ = @pass(sites, depth)
  }

  // Moves open gaps, so go on until none can be used. This ends, since each change either shows a
  // name or brings one near, at the expense of lesser ones only, or lowers the total cost.
  while @pass(sites, 0) {}
}

// Of the sites that are due, tries to show each omitted or far name near its marker, and then to
// give each shown one a better spot. Returns whether anything changed.
fn Search.pass(edit self, sites: [Size], depth: Size) -> Bool {
  var has_changed = false
  for site in sites {
    if room.is_lacking(@board, site) and @show(site, depth) { has_changed = true }
  }

  for site in sites {
    if not @is_due[site] or @board.chosen[site] is none { continue }
    @is_due[site] = false
    if @improve([site], depth) or (@slide(site) and @improve([site], 0)) { has_changed = true }
  }

  has_changed
}

// Returns whether the name found the room that it lacked: at one of its spots, or else at any
// pixel.
fn Search.show(edit self, site: Size, depth: Size) -> Bool {
  if replace(edit @is_due[site], false) {
    if @attempt(site, depth, none) or (@slide(site) and @attempt(site, depth, none)) { return true }
  }

  replace(edit @may_have_room[site], false) and @rescue(site, on: :working)
}

// Any label that's in the way of one of the site's positions overlaps or touches this. It's none if
// the site has no position, however the labels are arranged.
fn Search.territory(self, site: Size) -> Rect? {
  if @board.chosen[site] is none
      and @options[site].is_empty()
      and room.cheapest(@board, site, [], room.Goal {}, _ => false) is none {
    return none
  }

  var bounds = reach.of_name(@board.scene.sites[site], @board.scene.gap)
  for spot in @options[site] { bounds = bounds.union(spot.label.bounds()) }
  bounds.grown(@board.scene.gap)
}

// Makes the moves final. The names that moved become due, and so do those that could use the room
// that they left. Trying only these keeps a map fast when every place has a priority of its own.
fn Search.keep_moves(edit self) {
  for move in replace(edit @moves, []) {
    @is_due[move.site] = true
    @unclarified.push(move.site)
    left = move.before else continue
    for site in @territories.all_near(left.label.bounds()) {
      if not @is_due[site] and @could_gain(site, move.site, left.label) { @is_due[site] = true }
      if room.may_open(@board, site, move.site, left.label) { @may_have_room[site] = true }
    }
  }
}

// Whether the mover, by leaving that label, may have got out of the way of a spot that the site
// would prefer.
fn Search.could_gain(self, site: Size, mover: Size, left: Label) -> Bool {
  if @could_slide_into(site, left) { return true }

  @options[site].any(spot => {
    not (@board.chosen[site] is some(current) and current.cost <= spot.cost)
      and @board.has_made_way(site, spot.label, mover, left)
      and @board.rivals(site, spot.label, most_rivals) is not none
  })
}
