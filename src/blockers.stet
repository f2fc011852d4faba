// Lists what left a missing name no room, once the search has finished.
import ./blocks { Block }
import ./board { Board }
import ./layout { Label }
import ./obstacles { Obstacle }
import ./reach
import ./recent { Recent }
import ./search { Search }
import ./spots

// A pin has the one obstacle that it met. For any other name, this blames a sample of its
// positions, and then adds whatever holds the rest. Other names come before scenery, since they
// hold the positions that this one could have used.
pub fn of(finished: Search, site: Size) -> List<Obstacle> {
  claim result.size > 0

  if finished.pin_blockers.get(site) is some(blocker) { return [blocker] }

  var blockers = most_blamed_first(finished.board, site, sample(finished, site))
  complete(finished.board, site, edit blockers)
  blockers.sorted_by(blocker => blocker.is_scenery())
}

// The site's regular positions, and any others that the search tried.
pub fn sample(finished: Search, site: Size) -> List<Label> {
  claim result.size > 0

  scene = finished.board.scene
  var labels = spots.around(scene.sites[site], scene.gap).map(spot => spot.label)
  for spot in finished.options[site] { labels.push_unique(spot.label) }
  labels
}

// What's blamed for these positions: names and then scenery, each by how many it rules out.
fn most_blamed_first(board: Board, site: Size, labels: [Label]) -> List<Obstacle> {
  claim if labels.size > 0 { result.size > 0 }

  var counts = Map<Obstacle, Int>()
  for label in labels { counts.increment(blame(board, site, label)) }

  counts.entry_list()
    .sorted_by(entry => (entry.key.is_scenery(), -entry.value))
    .map(entry => entry.key)
}

// What keeps a missing name from this label. Another name is blamed only if nothing fixed is there,
// and a lesser one never is, since it would have had to give way.
pub fn blame(board: Board, site: Size, label: Label) -> Obstacle {
  sites = board.scene.sites
  board.fixed_obstacle(site, label)
    else board.rival(site, label, other => not sites[site].outranks(sites[other]))
    else panic("the search left out a name that has room")
}

// Adds to the blockers until they alone leave the name no room at any pixel.
fn complete(board: Board, site: Size, edit blockers: List<Obstacle>) {
  scene = board.scene
  own = scene.sites[site]
  var recent = Recent.new(own, scene.gap)
  for form in 0..own.forms.size {
    if not own.may_show(form) { continue }

    // Blocks have only the positions in the frame, so the frame is blamed here for the others.
    nearby = own.clip_to_side(reach.of_form(own, form, scene.gap), scene.gap)
    if nearby is some(bounds) and not scene.frame.contains(bounds) { blockers.push_unique(:frame) }

    // What leaves a smaller form no room leaves this one none.
    if own.has_smaller_form(form) { continue }
    for block in blocks.around(scene, site, form, may_go_far: own.is_essential) {
      cover(board, site, block, edit recent, edit blockers)
    }
  }
}

// Halves the block until each part is all behind one obstacle. A blocker is added only for a
// position that the others leave open.
fn cover(
  board: Board,
  site: Size,
  block: Block,
  edit recent: Recent,
  edit blockers: List<Obstacle>,
) {
  own = board.scene.sites[site]
  gap = board.scene.gap
  if recent.blocks_all(block.extremes(own, gap)) { return }

  // A box on the name's own marker isn't a position, and needs no blocker.
  if block.far.is_closer_than(gap, own.marker) { return }

  label = spots.at(own, block.form, gap, block.far).label
  if not recent.blocks(label) {
    obstacle = blockers.first_where(known => board.shape_of(known).blocks(own, label, gap))
      else blame(board, site, label)
    recent.add(board.shape_of(obstacle))
    blockers.push_unique(obstacle)
  }

  // The farther half goes first, since one label across its lines can stand for many markers.
  (nearer, farther) = block.halves() else return
  cover(board, site, farther, edit recent, edit blockers)
  cover(board, site, nearer, edit recent, edit blockers)
}
