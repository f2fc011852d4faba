// The agenda says what's still worth trying for each name. After a move, only the names that could
// gain by it are tried again, which keeps a map fast when every place has a priority of its own.
// Tasks become due only in this file, and whatever does a task takes it off.
part of search

// Each task falls due and is done on its own, so doing one leaves the others as they were. For a
// name that lacks room, the cheap attempt comes first, and the rescue only if that fails. Reviews
// wait until the working board has settled, and one that finds a name room unsettles it again.
type Task =
  | attempt  // Try the name's own spots on the working board, moving others aside
  | rescue   // Try every pixel there. This stays due until the name lacks room
  | review   // Try every pixel of the clarified board, for room or for a better step

// For each task, whether it's due for each site.
type Agenda { due: List<List<Bool>> }

fn Agenda.new(site_count: Size) -> Agenda {
  Agenda { due: List.filled(Task.all.size, List.filled(site_count, false)) }
}

fn Agenda.has(self, task: Task, site: Size) -> Bool { @due[Int(task)][site] }

fn Agenda.add(edit self, task: Task, site: Size) { @due[Int(task)][site] = true }

// Returns whether the task was due.
fn Agenda.take_off(edit self, task: Task, site: Size) -> Bool {
  replace(edit @due[Int(task)][site], false)
}

// The site's priority has been reached, so from now on moves nearby concern it. Its first review
// falls due when the clarified board catches up.
fn Search.admit(edit self, site: Size) {
  territory = @territory(site) else return
  @territories.add(site, territory)
  @agenda.add(:rescue, site)
  @unclarified.push(site)
}

// New names get an attempt in each of their priority's first passes, whatever has moved.
fn Search.note_newcomers(edit self, sites: [Size]) {
  for site in sites { @agenda.add(:attempt, site) }
}

// After a move on the working board, the mover is worth another attempt, and so is any name that
// could gain a spot. Any name that could gain a pixel is worth a rescue.
fn Search.note_move(edit self, move: Move) {
  @agenda.add(:attempt, move.site)
  @unclarified.push(move.site)
  left = move.before else return
  for site in @territories.all_near(left.label.bounds()) {
    if not @agenda.has(:attempt, site) and @could_gain(site, move.site, left.label) {
      @agenda.add(:attempt, site)
    }

    if may_open(@board, site, move.site, left.label) { @agenda.add(:rescue, site) }
  }
}

// A name that moves on the clarified board needs a review, and so does any that could gain a pixel.
fn Search.note_clarified_move(edit self, move: Move) {
  @agenda.add(:review, move.site)
  left = move.before else return
  for site in @territories.all_near(left.label.bounds()) {
    if may_open(@clarified, site, move.site, left.label) { @agenda.add(:review, site) }
  }
}

// Any label that's in the way of one of the site's positions overlaps or touches this. It's none if
// the site has no position, however the labels are arranged.
fn Search.territory(self, site: Size) -> Rect? {
  if @board.chosen[site] is none
      and @options[site].is_empty()
      and room.cheapest(@board, site, [], room.Goal {}, _ => false) is none {
    return none
  }

  var bounds = reach.of_name(@board.scene.sites[site], @board.scene.gap)
  for spot in @options[site] { bounds = bounds.union(spot.label.bounds()) }
  bounds.grown(@board.scene.gap)
}

// Whether the mover, by leaving that label, may have got out of the way of a spot that the site
// would prefer.
fn Search.could_gain(self, site: Size, mover: Size, left: Label) -> Bool {
  if @could_slide_into(site, left) { return true }

  @options[site].any(spot => {
    not (@board.chosen[site] is some(current) and current.cost <= spot.cost)
      and @board.has_made_way(site, spot.label, mover, left)
      and @board.rivals(site, spot.label, most_rivals) is not none
  })
}

// Whether the mover, by leaving that label, may have made room for the site's name.
fn may_open(board: Board, site: Size, mover: Size, left: Label) -> Bool {
  scene = board.scene
  if board.chosen[site] is none and scene.sites[site].outranks(scene.sites[mover]) { return false }
  left.bounds().is_closer_than(scene.gap + 1, reach.of_name(scene.sites[site], scene.gap))
}
