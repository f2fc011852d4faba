// What can be in a label's way, and the search's rules for when it is. The layout's check has its
// own copy of them, on purpose.
import ./geometry { Line, Rect }
import ./layout { Label }
import ./scene { Site }

// Each number is a position in the scene's areas or sites.
pub type Obstacle = frame | area(Size) | marker(Size) | label(Size) | pointer(Size)

// Scenery is what's on the map before any name is. A pinned label isn't scenery.
pub fn Obstacle.is_scenery(self) -> Bool { self is :frame | :area(_) | :marker(_) }

// Where an obstacle lies.
pub type Shape = frame(Rect) | area(Rect) | marker(Rect) | label(Rect) | pointer(Line)

// Whether this keeps the site's name from having that label. The search spends most of its time in
// these rules, and is up to 30% slower unless they're inline.
pub inline fn Shape.blocks(self, site: Site, label: Label, gap: Size) -> Bool {
  @blocks_box(label.rect, gap) or (label.pointer is some(line) and @blocks_line(site, line))
}

pub inline fn Shape.blocks_box(self, rect: Rect, gap: Size) -> Bool {
  match self {
    :frame(frame) => not frame.contains(rect)
    :area(area) => rect.overlaps(area)
    :marker(theirs) | :label(theirs) => rect.is_closer_than(gap, theirs)
    :pointer(theirs) => theirs.touches(rect)
  }
}

pub inline fn Shape.blocks_line(self, site: Site, line: Line) -> Bool {
  match self {
    :frame(_) => false
    // A place in an area or on its edge has to be allowed a line out of it.
    :area(area) => line.touches(area) and not site.marker.is_closer_than(1, area)
    :marker(marker) => not may_pass_over_markers(site) and passes_over(site, line, marker)
    :label(theirs) => line.touches(theirs)
    :pointer(theirs) => line.meets(theirs)
  }
}

// A line over another marker could mislead, which is a risk to take only for an essential name.
pub fn may_pass_over_markers(site: Site) -> Bool { site.is_essential }

// Markers that overlap the site's own don't count, since its line has to start among them.
pub fn passes_over(site: Site, line: Line, marker: Rect) -> Bool {
  line.touches(marker) and not marker.overlaps(site.marker)
}
