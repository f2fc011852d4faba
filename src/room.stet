// Looks for a name's room at every pixel, with the other labels where they are.
import ./blocks { Block, Extremes }
import ./board { Board }
import ./geometry { Line, Rect }
import ./layout { Label }
import ./obstacles { Obstacle, Shape }
import ./scene { Scene, Site }
import ./spots { Spot }

// How many obstacles a scan keeps at hand. Neighboring positions tend to meet the same few.
const obstacles_kept = 8

const least_essential = (true, Int.min_value())

// Every position that's within reach lies in this.
pub fn range(scene: Scene, site: Size) -> Rect {
  spots.surroundings(scene.sites[site], scene.gap + spots.longest_pointer)
}

// Whether the mover, by leaving that label, may have made room for the site's name.
pub fn may_open(board: Board, site: Size, mover: Size, left: Label) -> Bool {
  scene = board.scene
  if board.chosen[site] is none and scene.sites[site].outranks(scene.sites[mover]) { return false }
  left.bounds().is_closer_than(scene.gap + 1, range(scene, site))
}

// From best to worst: being clear matters more than keeping a line off other markers.
const standards = [
  Goal { must_be_clear: true, must_miss_markers: true },
  Goal { must_be_clear: true },
  Goal { must_miss_markers: true },
  Goal {},
]

// The best free spot for a name that's shown within reach, if that meets a higher standard, or the
// same one with a better remedy.
pub fn for_shown(board: Board, site: Size, options: [Spot]) -> Spot? {
  own = board.scene.sites[site]
  label = (try board.chosen[site]).label
  for standard in standards {
    if not (standard.must_miss_markers or obstacles.may_pass_over_markers(own)) { continue }
    if standard.suits(board, site, label) {
      goal = Goal { ..standard, ceiling: spots.remedy_cost(own, label) }
      return cheapest(board, site, options, goal, other => other != site)
    }

    if cheapest(board, site, options, standard, other => other != site) is some(spot) {
      return spot
    }
  }

  none
}

// Whether the name has no room within reach of its marker: it's omitted, or essential and far away.
pub fn is_lacking(board: Board, site: Size) -> Bool {
  spot = board.chosen[site] else return true
  spot.label.rect.space_to(board.scene.sites[site].marker) > board.scene.gap + spots.longest_pointer
}

// A spot for a name that lacks room. It's free, or else held by lesser names that matter as little
// as possible. An essential name that has none at all may go anywhere in the frame. One that's
// only far away takes no other essential name's room.
pub fn for_lacking(board: Board, site: Size, options: [Spot]) -> Spot? {
  sites = board.scene.sites
  goal = Goal { may_go_far: sites[site].is_essential and board.chosen[site] is none }
  var found: Spot? = none
  var limit = if board.chosen[site] is none { sites[site].importance() } else { least_essential }
  loop {
    spot = cheapest(board, site, options, goal, other => {
      other != site and sites[other].importance() >= limit
    }) else return found

    // Look again, for a spot that spares the most important name that this one would drop.
    dropped = board.all_rivals(site, spot.label).filter(rival => rival != site)
    limit = dropped.map(rival => sites[rival].importance()).max() else return spot
    found = spot
  }
}

// A spot has to cost less than the ceiling, if there is one.
pub data Goal {
  must_be_clear: Bool = false,
  must_miss_markers: Bool = false,
  may_go_far: Bool = false,
  ceiling: Int? = none,
}

fn Goal.suits(self, board: Board, site: Size, label: Label) -> Bool {
  not (@must_be_clear and board.is_doubtful(site, label))
    and not (@must_miss_markers and board.marker_under_pointer(site, label) is not none)
}

// The cheapest spot that meets the goal, with no fixed obstacle in its way and no name that
// `stays`. The options are tried first, since the regular ones beside the marker cost least.
pub fn cheapest(
  board: Board,
  site: Size,
  options: [Spot],
  goal: Goal,
  stays: fn(Size) -> Bool,
) -> Spot? {
  var scan = Scan { board, site, goal }
  for spot in options {
    if not scan.would_gain(spot) { break }
    if goal.suits(board, site, spot.label) and not board.has_rival(site, spot.label, stays) {
      scan.keep(spot)
    }
  }

  own = board.scene.sites[site]
  for form in reverse 0..own.forms.size {
    if not own.may_show(form) { continue }
    if has_smaller_form(own, form) and scan.goal.ceiling is none { continue }
    for block in blocks.around(board.scene, site, form, goal.may_go_far) {
      scan.visit(block, stays)
    }
  }

  scan.best
}

// Wherever a form has room, a smaller one has room on the same line.
fn has_smaller_form(site: Site, form: Size) -> Bool {
  size = site.forms[form]
  site.only_form is none
    and site.forms[form + 1..].any(
      other => other.width <= size.width and other.height <= size.height
    )
}

// Adds to a missing name's blockers until they alone leave it no room.
pub fn complete_blockers(board: Board, site: Size, edit blockers: List<Obstacle>) {
  scene = board.scene
  own = scene.sites[site]
  var scan = Scan { board, site, goal: Goal {} }
  for form in 0..own.forms.size {
    if not own.may_show(form) { continue }
    reach = own.clip_to_side(spots.within(own, form, scene.gap + spots.longest_pointer), scene.gap)
    if reach is some(bounds) and not scene.frame.contains(bounds) { blockers.push_unique(:frame) }

    if has_smaller_form(own, form) { continue }
    for block in blocks.around(scene, site, form, may_go_far: own.is_essential) {
      scan.explain(block, edit blockers)
    }
  }
}

// The obstacles that were met last rule out most positions, so the board is seldom asked.
type Scan { board: read Board, site: Size, goal: Goal, best: Spot? = none, met: List<Shape> = [] }

// Halves the block until each part has nothing better to offer, or is all behind one obstacle.
fn Scan.visit(edit self, block: Block, stays: fn(Size) -> Bool) {
  scene = @board.scene
  own = scene.sites[@site]
  nearest = spots.at(own, block.form, scene.gap, block.near)
  if not @would_gain(nearest) { return }

  if block.core() is some(core) and @obstacle(core, stays) is not none { return }

  extremes = block.extremes(own, scene.gap)
  if @rules_out_all(extremes) { return }

  @try_spot(nearest, stays)
  (nearer, farther) = block.halves() else return
  @visit(nearer, stays)
  @visit(farther, stays)
}

// Halves the block until each part is all behind one obstacle. A blocker is added only for a
// position that the others leave open.
fn Scan.explain(edit self, block: Block, edit blockers: List<Obstacle>) {
  scene = @board.scene
  own = scene.sites[@site]
  if @rules_out_all(block.extremes(own, scene.gap)) { return }

  // A box on the name's own marker isn't a position, and needs no blocker.
  if block.far.is_closer_than(scene.gap, own.marker) { return }

  label = spots.at(own, block.form, scene.gap, block.far).label
  if not @met.any(shape => @blocks(shape, label)) {
    obstacle = blockers.first_where(known => @blocks(@board.shape_of(known), label))
      else @board.blame(@site, label)
    @meet(obstacle)
    blockers.push_unique(obstacle)
  }

  // The farther half goes first, since one label across its lines can stand for many markers.
  (nearer, farther) = block.halves() else return
  @explain(farther, edit blockers)
  @explain(nearer, edit blockers)
}

fn Scan.meet(edit self, obstacle: Obstacle) {
  @met.insert(0, @board.shape_of(obstacle))
  @met.truncate(obstacles_kept)
}

fn Scan.would_gain(self, spot: Spot) -> Bool {
  not (@goal.ceiling is some(ceiling) and spot.cost >= ceiling)
}

fn Scan.keep(edit self, spot: Spot) {
  @best = spot
  @goal.ceiling = spot.cost
}

fn Scan.rules_out_all(self, extremes: Extremes) -> Bool {
  @met.any(shape => extremes.boxes.all(rect => shape.blocks_box(rect, @board.scene.gap)))
    or (extremes.lines is some(fan)
      and fan.is_stopped_by(@met, (shape, line) => @blocks_line(shape, line)))
}

fn Scan.blocks(self, shape: Shape, label: Label) -> Bool {
  shape.blocks_box(label.rect, @board.scene.gap)
    or (label.pointer is some(line) and @blocks_line(shape, line))
}

fn Scan.blocks_line(self, shape: Shape, line: Line) -> Bool {
  own = @board.scene.sites[@site]
  if @goal.must_miss_markers and shape is :marker(marker) {
    return obstacles.passes_over(own, line, marker)
  }

  shape.blocks_line(own, line)
}

fn Scan.obstacle(self, label: Label, stays: fn(Size) -> Bool) -> Obstacle? {
  if (@board.rival(@site, label, stays) else @board.fixed_obstacle(@site, label))
      is some(obstacle) {
    return obstacle
  }

  if @goal.must_miss_markers {
    :marker(try @board.marker_under_pointer(@site, label))
  } else {
    none
  }
}

fn Scan.try_spot(edit self, spot: Spot, stays: fn(Size) -> Bool) {
  label = spot.label
  if @met.any(shape => @blocks(shape, label)) { return }
  if @obstacle(label, stays) is some(obstacle) {
    @meet(obstacle)
    return
  }

  usable = Spot { label, cost: spot.cost + @board.confusion(@site, label) }
  if @would_gain(usable) and @goal.suits(@board, @site, label) { @keep(usable) }
}
