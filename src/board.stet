// A layout in progress, which can say quickly what's in the way of a label.
import ./geometry { Line, Rect }
import ./grid { Grid }
import ./layout { Label }
import ./scene { Scene }
import ./spots { Spot }

// A line that takes a label fewer pixels than this beyond the gap is too hard to see.
const shortest_visible_line = 6

const close_distance = 4
const close_marker_cost = 14
const line_over_marker_cost = 80

// Each number is a position in the scene's areas or sites.
pub type Obstacle = frame | area(Size) | marker(Size) | label(Size) | pointer(Size)

pub fn Obstacle.is_fixed(self) -> Bool { self is :frame | :area(_) | :marker(_) }

pub type Board {
  pub readonly scene: read Scene,
  pub readonly chosen: List<Spot?>,
  // Each marker with its gap, and each area, from the bottom up with no repeats. Then each pinned
  // label with its gap.
  fixed: List<Rect>,
  markers: Grid,
  labels: Grid,
  pins: Grid,  // The labels that are pinned
}

pub fn Board.new(scene: Scene) -> Board {
  // Two markers stand for any number in the same square. The second is the first one's neighbor.
  var markers = Grid.new(scene.frame), counts = Map<Rect, Int>()
  for index, site in scene.sites {
    edit count = counts.get_or_insert(site.marker, 0)
    count += 1
    if count <= 2 { markers.add(index, site.marker) }
  }

  rects = scene.sites.map(site => site.marker.grown(scene.gap)) + scene.areas.map(area => area.rect)
  fixed = Set.of(rects).keys().sorted_by(rect => -rect.top)
  chosen: List<Spot?> = List.filled(scene.sites.size, none)
  empty = Grid.new(scene.frame)
  Board { scene, chosen, fixed, markers, labels: empty, pins: empty }
}

// Puts the site's label at a spot, or takes it off the map.
pub fn Board.set(edit self, site: Size, spot: Spot?) {
  if @chosen[site] is some(before) { @labels.remove(site, before.label.bounds()) }
  if spot is some(after) { @labels.add(site, after.label.bounds()) }
  @chosen[site] = spot
}

// Puts the site's label at a spot for good, or else returns something that's in the way.
pub fn Board.try_to_pin(edit self, site: Size, spot: Spot) -> Obstacle? {
  if @scene_obstacle(site, spot.label) is some(obstacle) { return obstacle }

  // Pins' lines may cross the whole map, and a grid would offer each of them once for every cell.
  for other in 0..@chosen.size {
    if @clash(spot.label, other) is some(obstacle) { return obstacle }
  }

  @set(site, spot)
  @pins.add(site, spot.label.bounds())
  @fixed.push(spot.label.rect.grown(@scene.gap))
  none
}

// Something that rules this label out, however the others are arranged.
pub fn Board.fixed_obstacle(self, site: Size, label: Label) -> Obstacle? {
  if @scene_obstacle(site, label) is some(obstacle) { return obstacle }
  near = label.bounds().grown(@scene.gap)
  @clash(label, try @pins.find_near(near, other => @clash(label, other) is not none))
}

// The frame, an area or a marker that rules this label out.
fn Board.scene_obstacle(self, site: Size, label: Label) -> Obstacle? {
  if not @scene.frame.contains(label.rect) { return :frame }

  for index, area in @scene.areas {
    if label.rect.overlaps(area.rect) { return :area(index) }
    if label.pointer is some(line) and @blocks_line(:area(index), site, line) {
      return :area(index)
    }
  }

  padded = label.rect.grown(@scene.gap)
  covered = @markers.find_near(padded, other => padded.overlaps(@scene.sites[other].marker))
  if covered is some(other) { return :marker(other) }

  // A line over another marker could mislead, which is a risk to take only for an essential name.
  if @scene.sites[site].is_essential { return none }
  :marker(try @marker_under_pointer(site, label))
}

pub fn Board.marker_under_pointer(self, site: Size, label: Label) -> Size? {
  line = try label.pointer
  @markers.find_near(label.bounds(), other => @passes_over(site, line, other))
}

// Markers that overlap the site's own don't count, since its line has to start among them.
pub fn Board.passes_over(self, site: Size, line: Line, other: Size) -> Bool {
  marker = @scene.sites[other].marker
  line.touches(marker) and not marker.overlaps(@scene.sites[site].marker)
}

// What a label within these bounds has to stay off, however the others are arranged.
pub fn Board.fixed_rects(self, bounds: Rect) -> List<Rect> {
  @fixed.filter(rect => rect.overlaps(bounds))
}

// The same for the labels on the board, with their gap.
pub fn Board.label_rects(self, bounds: Rect) -> List<Rect> {
  @chosen
    .filter_map(spot => spot.map(chosen => chosen.label.rect.grown(@scene.gap)))
    .filter(rect => rect.overlaps(bounds))
}

// The spots that no fixed obstacle rules out, cheapest first.
pub fn Board.usable(self, site: Size, candidates: [Spot]) -> List<Spot> {
  var usable = candidates.filter(spot => @fixed_obstacle(site, spot.label) is none)
  for edit spot in usable { spot.cost += @confusion(site, spot.label) }
  usable.sort_by_int(spot => spot.cost)
  usable
}

// The cost of a reader taking this label for another marker's.
pub fn Board.confusion(self, site: Size, label: Label) -> Int {
  sites = @scene.sites
  if label.pointer is not none {
    return if @marker_under_pointer(site, label) is none { 0 } else { line_over_marker_cost }
  }

  close = label.rect.grown(@scene.gap + close_distance)
  neighbor =
    @markers.find_near(close, other => other != site and close.overlaps(sites[other].marker))
  if neighbor is none { 0 } else { close_marker_cost }
}

// Whether another marker is as near to this label as the site's own, with no visible line to tell.
pub fn Board.is_doubtful(self, site: Size, label: Label) -> Bool {
  own = @scene.sites[site].marker
  space = label.rect.space_to(own)
  if label.pointer is not none and space >= @scene.gap + shortest_visible_line { return false }

  @markers.find_near(label.rect.grown(space), other => {
    marker = @scene.sites[other].marker
    label.rect.space_to(marker) <= space and not marker.overlaps(own)
  }) is not none
}

// The sites whose labels are in the way of this one, or none if there are more than `most`.
pub fn Board.rivals(self, label: Label, most: Size) -> List<Size>? {
  var rivals = List<Size>()
  one_too_many = @labels.find_near(label.bounds().grown(@scene.gap), other => {
    if rivals.has(other) or @clash(label, other) is none { return false }
    if rivals.size == most { return true }
    rivals.push(other)
    false
  })

  if one_too_many is none { rivals } else { none }
}

pub fn Board.all_rivals(self, label: Label) -> List<Size> {
  @rivals(label, @chosen.size) else panic("there can't be more rivals than sites")
}

// A label or line that's in the way of this label, and belongs to a site that `counts`.
pub fn Board.rival(self, label: Label, counts: fn(Size) -> Bool) -> Obstacle? {
  near = label.bounds().grown(@scene.gap)
  rival = try @labels.find_near(near, other => @clash(label, other) is not none and counts(other))
  @clash(label, rival)
}

pub fn Board.has_rival(self, label: Label, counts: fn(Size) -> Bool) -> Bool {
  @rival(label, counts) is not none
}

pub fn Board.is_free(self, label: Label) -> Bool { not @has_rival(label, _ => true) }

// The sites that have to take their spots from the other board if these do: these themselves, those
// in the way of their new spots, and so on.
pub fn Board.moves_to_match(self, other: Board, sites: [Size]) -> List<Size> {
  var moving = Set<Size>(), waiting = copy sites
  while waiting.pop() is some(site) {
    if moving.has(site) { continue }
    moving.add(site)
    if other.chosen[site] is some(spot) { waiting.append(@all_rivals(spot.label)) }
  }

  moving.keys()
}

// The part of the other site's label that's in the way of this one.
fn Board.clash(self, label: Label, other: Size) -> Obstacle? {
  @clash_with(label, other, (try @chosen[other]).label)
}

// Whether the other site was in the way of this label when it had the label `left`, and isn't now.
pub fn Board.has_made_way(self, label: Label, other: Size, left: Label) -> Bool {
  @clash_with(label, other, left) is not none and @clash(label, other) is none
}

fn Board.clash_with(self, label: Label, other: Size, theirs: Label) -> Obstacle? {
  if label.rect.grown(@scene.gap).overlaps(theirs.rect) { return :label(other) }
  if label.pointer is some(line) and line.touches(theirs.rect) { return :label(other) }

  their_line = try theirs.pointer
  if their_line.touches(label.rect) { return :pointer(other) }
  if label.pointer is some(line) and line.meets(their_line) { return :pointer(other) }
  none
}

// What keeps a missing name from this label. Another name is blamed only if nothing fixed is there,
// and a lesser one never is, since it would have had to give way.
pub fn Board.blame(self, site: Size, label: Label) -> Obstacle {
  sites = @scene.sites
  @fixed_obstacle(site, label)
    else @rival(label, other => not sites[site].outranks(sites[other]))
    else panic("the search left out a name that has room")
}

// Whether the obstacle keeps a label out of this rectangle.
pub fn Board.blocks_box(self, obstacle: Obstacle, rect: Rect) -> Bool {
  match obstacle {
    :frame => not @scene.frame.contains(rect)
    :area(area) => rect.overlaps(@scene.areas[area].rect)
    :marker(other) => rect.is_closer_than(@scene.gap, @scene.sites[other].marker)
    :label(other) =>
      @chosen[other] is some(spot) and rect.is_closer_than(@scene.gap, spot.label.rect)
    :pointer(other) => @chosen[other]?.label.pointer is some(theirs) and theirs.touches(rect)
  }
}

// Whether the obstacle keeps the site's name from having this line.
pub fn Board.blocks_line(self, obstacle: Obstacle, site: Size, line: Line) -> Bool {
  own = @scene.sites[site]
  match obstacle {
    :frame => false
    :area(area) => {
      // A place in an area or on its edge has to be allowed a line out of it.
      rect = @scene.areas[area].rect
      line.touches(rect) and not own.marker.grown(1).overlaps(rect)
    }
    :marker(other) => not own.is_essential and @passes_over(site, line, other)
    :label(other) => @chosen[other] is some(spot) and line.touches(spot.label.rect)
    :pointer(other) => @chosen[other]?.label.pointer is some(theirs) and line.meets(theirs)
  }
}
