// A layout in progress, which can say quickly what's in the way of a label.
import ./grid { Grid }
import ./layout { Label }
import ./scene { Scene }
import ./spots { Spot }

// Each number is a position in the scene's areas or sites.
pub type Obstacle = frame | area(Size) | marker(Size) | label(Size) | pointer(Size)

pub fn Obstacle.is_fixed(self) -> Bool { self is :frame | :area(_) | :marker(_) }

pub type Board {
  pub readonly scene: read Scene,
  pub readonly chosen: List<Spot?>,
  markers: Grid,
  labels: Grid,
}

pub fn Board.new(scene: Scene) -> Board {
  var markers = Grid.new(scene.frame)
  for index, site in scene.sites { markers.add(index, site.marker) }

  chosen: List<Spot?> = List.filled(scene.sites.size, none)
  Board { scene, chosen, markers, labels: Grid.new(scene.frame) }
}

// Puts the site's label at a spot, or takes it off the map.
pub fn Board.set(edit self, site: Size, spot: Spot?) {
  if @chosen[site] is some(before) { @labels.remove(site, before.label.bounds()) }
  if spot is some(after) { @labels.add(site, after.label.bounds()) }
  @chosen[site] = spot
}

// Something that rules this label out, however the others are arranged.
pub fn Board.fixed_obstacle(self, site: Size, label: Label) -> Obstacle? {
  if not @scene.frame.contains(label.rect) { return :frame }

  for index, area in @scene.areas {
    if label.rect.overlaps(area.rect) { return :area(index) }

    // A place in an area or on its edge has to be allowed a line out of it.
    may_cross = @scene.sites[site].marker.grown(1).overlaps(area.rect)
    if not may_cross and label.pointer is some(line) and line.touches(area.rect) {
      return :area(index)
    }
  }

  padded = label.rect.grown(@scene.gap)
  :marker(try @markers.find_near(padded, other => padded.overlaps(@scene.sites[other].marker)))
}

// A site whose label is in the way of this one.
pub fn Board.first_rival(self, label: Label) -> Size? {
  @labels.find_near(label.bounds().grown(@scene.gap), other => @clash(label, other) is not none)
}

// The part of the other site's label that's in the way of this one.
fn Board.clash(self, label: Label, other: Size) -> Obstacle? {
  theirs = (try @chosen[other]).label
  if label.rect.grown(@scene.gap).overlaps(theirs.rect) { return :label(other) }
  if label.pointer is some(line) and line.touches(theirs.rect) { return :label(other) }

  their_line = try theirs.pointer
  if their_line.touches(label.rect) { return :pointer(other) }
  if label.pointer is some(line) and line.meets(their_line) { return :pointer(other) }
  none
}

// What rules this label out as things stand. Another name is blamed only if nothing fixed is there.
pub fn Board.obstacle(self, site: Size, label: Label) -> Obstacle? {
  @fixed_obstacle(site, label) else @clash(label, try @first_rival(label))
}
