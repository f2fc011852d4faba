// A layout in progress, which can say quickly what's in the way of a label. A *fixed* obstacle
// is one that the search can't move: scenery, or a pinned label or its line.
import ./geometry { Rect }
import ./grid { Grid }
import ./layout { Label }
import ./obstacles { Obstacle, Shape }
import ./scene { Scene }
import ./spots { Spot }

// A line that takes a label fewer pixels than this beyond the gap is too hard to see.
const shortest_visible_line = 6

const close_distance = 4
const close_marker_cost = 14
const line_over_marker_cost = 80

pub type Board {
  pub readonly scene: read Scene,
  pub readonly chosen: List<Spot?>,
  // Each marker with its gap, and each area, from the bottom up with no repeats. Then each pinned
  // label with its gap.
  fixed: List<Rect>,
  markers: Grid,
  labels: Grid,
  pins: Grid,  // The labels that are pinned
}

pub fn Board.new(scene: Scene) -> Board {
  // Two markers stand for any number in the same square. The second is the first one's neighbor.
  var markers = Grid.new(scene.frame), counts = Map<Rect, Int>()
  for index, site in scene.sites {
    edit count = counts.get_or_insert(site.marker, 0)
    count += 1
    if count <= 2 { markers.add(index, site.marker) }
  }

  rects = scene.sites.map(site => site.marker.grown(scene.gap)) + scene.areas.map(area => area.rect)
  fixed = Set.of(rects).keys().sorted_by(rect => -rect.top)
  chosen: List<Spot?> = List.filled(scene.sites.size, none)
  empty = Grid.new(scene.frame)
  Board { scene, chosen, fixed, markers, labels: empty, pins: empty }
}

// Puts the site's label at a spot, or takes it off the map.
pub fn Board.set(edit self, site: Size, spot: Spot?) {
  if @chosen[site] is some(before) { @labels.remove(site, before.label.bounds()) }
  if spot is some(after) { @labels.add(site, after.label.bounds()) }
  @chosen[site] = spot
}

// Puts the site's label at a spot for good, or else returns something that's in the way.
pub fn Board.try_to_pin(edit self, site: Size, spot: Spot) -> Obstacle? {
  if @scenery_obstacle(site, spot.label) is some(obstacle) { return obstacle }

  // Pins' lines may cross the whole map, and a grid would offer each of them once for every cell.
  for other in 0..@chosen.size {
    if @clash(site, spot.label, other) is some(obstacle) { return obstacle }
  }

  @set(site, spot)
  @pins.add(site, spot.label.bounds())
  @fixed.push(spot.label.rect.grown(@scene.gap))
  none
}

// A fixed obstacle that rules this label out.
pub fn Board.fixed_obstacle(self, site: Size, label: Label) -> Obstacle? {
  if @scenery_obstacle(site, label) is some(obstacle) { return obstacle }
  near = label.bounds().grown(@scene.gap)
  @clash(site, label, try @pins.find_near(near, other => @clash(site, label, other) is not none))
}

// The frame, an area or a marker that rules this label out.
fn Board.scenery_obstacle(self, site: Size, label: Label) -> Obstacle? {
  own = @scene.sites[site]
  gap = @scene.gap
  if Shape.frame(@scene.frame).blocks(own, label, gap) { return :frame }

  for index, area in @scene.areas {
    if Shape.area(area.rect).blocks(own, label, gap) { return :area(index) }
  }

  covered = @markers.find_near(label.rect.grown(gap), other => {
    Shape.marker(@scene.sites[other].marker).blocks_box(label.rect, gap)
  })

  if covered is some(other) { return :marker(other) }
  if obstacles.may_pass_over_markers(own) { return none }
  :marker(try @marker_under_pointer(site, label))
}

pub fn Board.marker_under_pointer(self, site: Size, label: Label) -> Size? {
  line = try label.pointer
  own = @scene.sites[site]
  @markers.find_near(label.bounds(), other => {
    obstacles.passes_over(own, line, @scene.sites[other].marker)
  })
}

// Where the fixed obstacles lie within these bounds, with their gap. This only suggests where to
// look for room, since it leaves out lines.
pub fn Board.fixed_rects(self, bounds: Rect) -> List<Rect> {
  @fixed.filter(rect => rect.overlaps(bounds))
}

// The same for the labels on the board, with their gap.
pub fn Board.label_rects(self, bounds: Rect) -> List<Rect> {
  @chosen
    .filter_map(spot => spot.map(chosen => chosen.label.rect.grown(@scene.gap)))
    .filter(rect => rect.overlaps(bounds))
}

// The spots that no fixed obstacle rules out, cheapest first.
pub fn Board.usable(self, site: Size, candidates: [Spot]) -> List<Spot> {
  var usable = candidates.filter(spot => @fixed_obstacle(site, spot.label) is none)
  for edit spot in usable { spot.cost += @confusion(site, spot.label) }
  usable.sort_by_int(spot => spot.cost)
  usable
}

// The cost of a reader taking this label for another marker's.
pub fn Board.confusion(self, site: Size, label: Label) -> Int {
  sites = @scene.sites
  if label.pointer is not none {
    return if @marker_under_pointer(site, label) is none { 0 } else { line_over_marker_cost }
  }

  close = label.rect.grown(@scene.gap + close_distance)
  neighbor =
    @markers.find_near(close, other => other != site and close.overlaps(sites[other].marker))
  if neighbor is none { 0 } else { close_marker_cost }
}

// Whether another marker is as near to this label as the site's own, with no visible line to tell.
pub fn Board.is_doubtful(self, site: Size, label: Label) -> Bool {
  own = @scene.sites[site].marker
  space = label.rect.space_to(own)
  if label.pointer is not none and space >= @scene.gap + shortest_visible_line { return false }

  @markers.find_near(label.rect.grown(space), other => {
    marker = @scene.sites[other].marker
    label.rect.space_to(marker) <= space and not marker.overlaps(own)
  }) is not none
}

// The sites whose labels are in the way of this one, or none if there are more than `most`. If the
// site has a label already, it can be its own rival.
pub fn Board.rivals(self, site: Size, label: Label, most: Size) -> List<Size>? {
  var rivals = List<Size>()
  one_too_many = @labels.find_near(label.bounds().grown(@scene.gap), other => {
    if rivals.has(other) or @clash(site, label, other) is none { return false }
    if rivals.size == most { return true }
    rivals.push(other)
    false
  })

  if one_too_many is none { rivals } else { none }
}

pub fn Board.all_rivals(self, site: Size, label: Label) -> List<Size> {
  @rivals(site, label, @chosen.size) else panic("there can't be more rivals than sites")
}

// A label or line that's in the way of this label, and belongs to a site that `counts`.
pub fn Board.rival(self, site: Size, label: Label, counts: fn(Size) -> Bool) -> Obstacle? {
  rival = try @labels.find_near(label.bounds().grown(@scene.gap), other => {
    @clash(site, label, other) is not none and counts(other)
  })

  @clash(site, label, rival)
}

pub fn Board.has_rival(self, site: Size, label: Label, counts: fn(Size) -> Bool) -> Bool {
  @rival(site, label, counts) is not none
}

pub fn Board.is_free(self, site: Size, label: Label) -> Bool {
  not @has_rival(site, label, _ => true)
}

// The sites that have to take their spots from the other board if these do: these themselves, those
// in the way of their new spots, and so on.
pub fn Board.moves_to_match(self, other: Board, sites: [Size]) -> List<Size> {
  var moving = Set<Size>(), waiting = copy sites
  while waiting.pop() is some(site) {
    if moving.has(site) { continue }
    moving.add(site)
    if other.chosen[site] is some(spot) { waiting.append(@all_rivals(site, spot.label)) }
  }

  moving.keys()
}

// The part of the other site's label that's in the way of this one.
inline fn Board.clash(self, site: Size, label: Label, other: Size) -> Obstacle? {
  @clash_with(site, label, other, (try @chosen[other]).label)
}

// Whether the other site was in the way of this label when it had the label `left`, and isn't now.
pub fn Board.has_made_way(self, site: Size, label: Label, other: Size, left: Label) -> Bool {
  @clash_with(site, label, other, left) is not none and @clash(site, label, other) is none
}

inline fn Board.clash_with(
  self,
  site: Size,
  label: Label,
  other: Size,
  theirs: Label,
) -> Obstacle? {
  own = @scene.sites[site]
  if Shape.label(theirs.rect).blocks(own, label, @scene.gap) { return :label(other) }
  if Shape.pointer(try theirs.pointer).blocks(own, label, @scene.gap) { return :pointer(other) }
  none
}

// The obstacle has to be on the board.
pub fn Board.shape_of(self, obstacle: Obstacle) -> Shape {
  match obstacle {
    :frame => :frame(@scene.frame)
    :area(area) => :area(@scene.areas[area].rect)
    :marker(site) => :marker(@scene.sites[site].marker)
    :label(site) => :label(@chosen[site]?.label.rect else panic("the site has a label"))
    :pointer(site) => :pointer(@chosen[site]?.label.pointer else panic("the site has a line"))
  }
}
