// Looks for a name's room at every pixel within its reach, with the other labels where they are.
import ./blocks { Block, Extremes }
import ./board { Board, Obstacle }
import ./geometry { Rect }
import ./layout { Label }
import ./scene { Scene }
import ./spots { Spot }

// Every position that's tried lies within this.
pub fn range(scene: Scene, site: Size) -> Rect {
  spots.surroundings(scene.sites[site], scene.gap + spots.longest_pointer)
}

// Whether the mover, by leaving that label, may have made room for the site's omitted name.
pub fn may_open(scene: Scene, site: Size, mover: Size, left: Label) -> Bool {
  not scene.sites[site].outranks(scene.sites[mover])
    and left.bounds().is_closer_than(scene.gap + 1, range(scene, site))
}

// A spot for an omitted name that's free, or else held by lesser names that matter as little as
// possible.
pub fn for_omitted(board: Board, site: Size, options: [Spot]) -> Spot? {
  sites = board.scene.sites
  var found: Spot? = none, spared = site
  loop {
    spot = cheapest(board, site, options, other => not sites[spared].outranks(sites[other]))
      else return found
    spared =
      board.all_rivals(spot.label).max_by(rival => sites[rival].importance()) else return spot
    found = spot
  }
}

// The cheapest spot that neither a fixed obstacle nor a name that `stays` is in the way of. The
// options are tried too, since their lines needn't end at the label's nearest point.
pub fn cheapest(board: Board, site: Size, options: [Spot], stays: fn(Size) -> Bool) -> Spot? {
  best: Spot? = options.first_where(spot => not board.has_rival(spot.label, stays))
  var scan = Scan { board, site, best }
  forms = board.scene.sites[site].forms
  for form, size in reverse forms {
    // Wherever a form has room, a smaller one has room on the same line.
    has_smaller =
      forms[form + 1..].any(other => other.width <= size.width and other.height <= size.height)
    if has_smaller and scan.best is none { continue }
    for block in blocks.around(board.scene, site, form) { scan.visit(block, stays) }
  }

  scan.best
}

// The obstacles that have been met so far rule out most positions, so the board is seldom asked.
type Scan { board: read Board, site: Size, best: Spot?, met: List<Obstacle> = [] }

// Halves the block until each part has nothing better to offer, or is all behind one obstacle.
fn Scan.visit(edit self, block: Block, stays: fn(Size) -> Bool) {
  scene = @board.scene
  own = scene.sites[@site]
  nearest = spots.at(own, block.form, scene.gap, block.near)
  if not @would_gain(nearest) { return }

  if block.core() is some(core) and @obstacle(core, stays) is not none { return }

  extremes = block.extremes(own, scene.gap)
  if @met.any(obstacle => @blocks_all(obstacle, extremes)) { return }

  @try_spot(nearest, stays)
  (nearer, farther) = block.halves() else return
  @visit(nearer, stays)
  @visit(farther, stays)
}

fn Scan.would_gain(self, spot: Spot) -> Bool {
  not (@best is some(best) and best.cost <= spot.cost)
}

fn Scan.blocks_all(self, obstacle: Obstacle, extremes: Extremes) -> Bool {
  extremes.boxes.all(rect => @board.blocks_box(obstacle, rect))
    or (extremes.lines is some(fan) and fan.all(line => @board.blocks_line(obstacle, @site, line)))
}

fn Scan.blocks(self, obstacle: Obstacle, label: Label) -> Bool {
  @board.blocks_box(obstacle, label.rect)
    or (label.pointer is some(line) and @board.blocks_line(obstacle, @site, line))
}

fn Scan.obstacle(self, label: Label, stays: fn(Size) -> Bool) -> Obstacle? {
  @board.rival(label, stays) else @board.fixed_obstacle(@site, label)
}

fn Scan.try_spot(edit self, spot: Spot, stays: fn(Size) -> Bool) {
  label = spot.label
  if @met.any(obstacle => @blocks(obstacle, label)) { return }
  if @obstacle(label, stays) is some(obstacle) {
    @met.push(obstacle)
    return
  }

  usable = Spot { label, cost: spot.cost + @board.confusion(@site, label) }
  if @would_gain(usable) { @best = usable }
}
