// The rules that let a reader tell which marker a label belongs to, and their part of the check.
part of layout

// How far beyond the gap a line may take a name that isn't essential or pinned. The search has a
// limit of its own, so that raising that one doesn't quietly change the rule.
const farthest = 48

spec fn belongs_to(scene: Scene, site: Site, label: Label) -> Bool {
  space = space_between(label.rect, site.marker)
  match label.pointer {
    none => space <= scene.gap
    some(line) => (site.is_essential or site.pin is not none or space <= scene.gap + farthest)
      and is_in_or_on(line.from, site.marker)
      and is_in_or_on(line.from, scene.frame)
      and ends_at_near_edge(line, label.rect)
      and takes_a_clear_path(scene, site, line)
  }
}

spec fn is_in_or_on(point: Point, rect: Rect) -> Bool {
  rect.left <= point.x <= rect.right and rect.top <= point.y <= rect.bottom
}

// The line stops at an edge that faces its start, so it doesn't strike through the name.
spec fn ends_at_near_edge(line: Line, rect: Rect) -> Bool {
  is_in_or_on(line.to, rect)
    and (line.from.x <= line.to.x == rect.left
      or line.from.x >= line.to.x == rect.right
      or line.from.y <= line.to.y == rect.top
      or line.from.y >= line.to.y == rect.bottom)
}

spec fn takes_a_clear_path(scene: Scene, site: Site, line: Line) -> Bool {
  (every area in scene.areas {
    space_between(site.marker, area.rect) <= 0 or not has_a_point_in(line, area.rect)
  })
    and (site.is_essential or every other in scene.sites {
      share_a_pixel(site.marker, other.marker) or not has_a_point_in(line, other.marker)
    })
}

fn is_attached(scene: Scene, site: Site, label: Label) -> Bool {
  claim if result { belongs_to(scene, site, label) }

  line = label.pointer else return label.rect.is_closer_than(scene.gap + 1, site.marker)
  may_go_far = site.is_essential or site.is_pinned()
  (may_go_far or label.rect.is_closer_than(scene.gap + farthest + 1, site.marker))
    and site.marker.nearest_to(line.from) == line.from
    and scene.frame.nearest_to(line.from) == line.from
    and label.rect.nearest_to(line.to) == line.to
    and shares_an_edge(line.to, label.rect.nearest_to(line.from), label.rect)
    and is_path_clear(scene, site, line)
}

fn is_path_clear(scene: Scene, site: Site, line: Line) -> Bool {
  claim if result { takes_a_clear_path(scene, site, line) }

  scene.areas.all(area => site.marker.is_closer_than(1, area.rect) or not line.touches(area.rect))
    and (site.is_essential
      or scene.sites.all(
        other => not line.touches(other.marker) or site.marker.overlaps(other.marker)
      ))
}

fn shares_an_edge(a: Point, b: Point, rect: Rect) -> Bool {
  (a.x == b.x and (a.x == rect.left or a.x == rect.right))
    or (a.y == b.y and (a.y == rect.top or a.y == rect.bottom))
}
