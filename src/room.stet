// Looks for a name's room at every pixel, with the other labels where they are.
import ./blocks { Block }
import ./board { Board }
import ./layout { Label }
import ./obstacles { Obstacle }
import ./reach
import ./recent { Recent }
import ./spots { Spot }

const least_essential = (true, Int.min_value())

// From best to worst: being clear matters more than keeping a line off other markers.
const standards = [
  Goal { must_be_clear: true, must_miss_markers: true },
  Goal { must_be_clear: true },
  Goal { must_miss_markers: true },
  Goal {},
]

// The best free spot for a name that's shown within reach, if that meets a higher standard, or the
// same one with a better remedy.
pub fn for_shown(board: Board, site: Size, options: [Spot]) -> Spot? {
  own = board.scene.sites[site]
  label = (try board.chosen[site]).label
  for standard in standards {
    // If the name's line may never pass over a marker, this would only repeat the standard before.
    if not (standard.must_miss_markers or obstacles.may_pass_over_markers(own)) { continue }
    if standard.suits(board, site, label) {
      goal = Goal { ..standard, ceiling: spots.remedy_cost(own, label) }
      return cheapest(board, site, options, goal, other => other != site)
    }

    if cheapest(board, site, options, standard, other => other != site) is some(spot) {
      return spot
    }
  }

  none
}

// Whether the name has no room within reach of its marker: it's omitted, or essential and far away.
pub fn is_lacking(board: Board, site: Size) -> Bool {
  spot = board.chosen[site] else return true
  reach.is_far(board.scene.sites[site], spot.label, board.scene.gap)
}

// A spot for a name that lacks room. It's free, or else held by lesser names that matter as little
// as possible. An essential name that has none at all may go anywhere in the frame. One that's
// only far away takes no other essential name's room.
pub fn for_lacking(board: Board, site: Size, options: [Spot]) -> Spot? {
  sites = board.scene.sites
  goal = Goal { may_go_far: sites[site].is_essential and board.chosen[site] is none }
  var found: Spot? = none
  var limit = if board.chosen[site] is none { sites[site].importance() } else { least_essential }
  loop {
    spot = cheapest(board, site, options, goal, other => {
      other != site and sites[other].importance() >= limit
    }) else return found

    // Look again, for a spot that spares the most important name that this one would drop.
    dropped = board.all_rivals(site, spot.label).filter(rival => rival != site)
    limit = dropped.map(rival => sites[rival].importance()).max() else return spot
    found = spot
  }
}

// A spot has to cost less than the ceiling, if there is one.
pub data Goal {
  must_be_clear: Bool = false,
  must_miss_markers: Bool = false,
  may_go_far: Bool = false,
  ceiling: Int? = none,
}

fn Goal.suits(self, board: Board, site: Size, label: Label) -> Bool {
  not (@must_be_clear and board.is_doubtful(site, label))
    and not (@must_miss_markers and board.marker_under_pointer(site, label) is not none)
}

// The cheapest spot that meets the goal, with no fixed obstacle in its way and no name that
// `stays`. The options are tried first, since the regular ones beside the marker cost least.
pub fn cheapest(
  board: Board,
  site: Size,
  options: [Spot],
  goal: Goal,
  stays: fn(Size) -> Bool,
) -> Spot? {
  own = board.scene.sites[site]
  recent = Recent.new(own, board.scene.gap, goal.must_miss_markers)
  var scan = Scan { board, site, goal, recent }
  for spot in options {
    if not scan.would_gain(spot) { break }
    if goal.suits(board, site, spot.label) and not board.has_rival(site, spot.label, stays) {
      scan.keep(spot)
    }
  }

  for form in reverse 0..own.forms.size {
    if not own.may_show(form) { continue }

    // No ceiling means that nothing was found yet, and that nothing was passed over for its cost.
    // So the smaller form, which went first, has no room, and this one can't have any. Under a
    // ceiling this one may still win, since an earlier form costs less.
    if own.has_smaller_form(form) and scan.goal.ceiling is none { continue }
    for block in blocks.around(board.scene, site, form, goal.may_go_far) {
      scan.visit(block, stays)
    }
  }

  scan.best
}

// One search for the cheapest spot. Its goal's ceiling comes down as it finds better ones.
type Scan { board: read Board, site: Size, goal: Goal, recent: Recent, best: Spot? = none }

// Halves the block until each part has nothing better to offer, or is all behind one obstacle.
fn Scan.visit(edit self, block: Block, stays: fn(Size) -> Bool) {
  scene = @board.scene
  own = scene.sites[@site]
  nearest = spots.at(own, block.form, scene.gap, block.near)
  if not @would_gain(nearest) { return }

  if block.core() is some(core) and @obstacle(core, stays) is not none { return }
  if @recent.blocks_all(block.extremes(own, scene.gap)) { return }

  @try_spot(nearest, stays)
  (nearer, farther) = block.halves() else return
  @visit(nearer, stays)
  @visit(farther, stays)
}

fn Scan.would_gain(self, spot: Spot) -> Bool {
  not (@goal.ceiling is some(ceiling) and spot.cost >= ceiling)
}

fn Scan.keep(edit self, spot: Spot) {
  @best = spot
  @goal.ceiling = spot.cost
}

fn Scan.obstacle(self, label: Label, stays: fn(Size) -> Bool) -> Obstacle? {
  if (@board.rival(@site, label, stays) else @board.fixed_obstacle(@site, label))
      is some(obstacle) {
    return obstacle
  }

  if @goal.must_miss_markers {
    :marker(try @board.marker_under_pointer(@site, label))
  } else {
    none
  }
}

fn Scan.try_spot(edit self, spot: Spot, stays: fn(Size) -> Bool) {
  label = spot.label
  if @recent.blocks(label) { return }
  if @obstacle(label, stays) is some(obstacle) {
    @recent.add(@board.shape_of(obstacle))
    return
  }

  usable = Spot { label, cost: spot.cost + @board.confusion(@site, label) }
  if @would_gain(usable) and @goal.suits(@board, @site, label) { @keep(usable) }
}
