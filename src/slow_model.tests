// The owner's rules for where a name has room, tried at every pixel. This shares only the proved
// geometry with the search.
import ./geometry { Line, Point, Rect }
import ./layout { Label }
import ./obstacles { Obstacle }
import ./scene { Scene, Site }

fn space(a: Rect, b: Rect) -> Int {
  sideways = max(a.left - b.right, b.left - a.right)
  upright = max(a.top - b.bottom, b.top - a.bottom)
  max(sideways, upright)
}

// From the dot's rim to the label's point that's nearest the dot's center.
fn line_to(rect: Rect, site: Site) -> Line {
  center = site.center()
  to = rect.nearest_to(center)
  (across, down) = (to.x - center.x, to.y - center.y)
  length = (across * across + down * down).isqrt()
  x = center.x + across * site.radius() / length
  y = center.y + down * site.radius() / length
  Line { from: Point { x, y }, to }
}

fn is_box_free(rect: Rect, scene: Scene, others: [Label]) -> Bool {
  scene.frame.contains(rect)
    and others.all(other => space(rect, other.rect) >= scene.gap)
    and scene.sites.all(site => space(rect, site.marker) >= scene.gap)
    and scene.areas.all(area => space(rect, area.rect) >= 0)
    and not others.any(other => other.pointer is some(line) and line.touches(rect))
}

pub fn is_over_a_marker(line: Line?, own: Site, scene: Scene) -> Bool {
  path = line else return false
  scene.sites.any(site => path.touches(site.marker) and space(own.marker, site.marker) >= 0)
}

fn is_line_free(line: Line, own: Site, scene: Scene, others: [Label]) -> Bool {
  if scene.areas.any(area => line.touches(area.rect) and space(own.marker, area.rect) > 0) {
    return false
  }

  if is_over_a_marker(line, own, scene) and not own.is_essential { return false }
  not others.any(other => {
    line.touches(other.rect) or (other.pointer is some(theirs) and line.meets(theirs))
  })
}

fn is_on_its_side(rect: Rect, site: Site, gap: Int) -> Bool {
  match site.side else return true {
    :left => rect.right + gap <= site.marker.left
    :right => rect.left - gap >= site.marker.right
    :above => rect.bottom + gap <= site.marker.top
    :below => rect.top - gap >= site.marker.bottom
  }
}

// Every position up to 48 pixels beyond the gap that obeys the name's form and side, and is free
// among these labels.
pub fn room_for(site: Site, scene: Scene, others: [Label]) -> List<Label> {
  room_touching(site.marker.grown(scene.gap + 48), site, scene, others)
}

// The same at any distance.
pub fn room_anywhere(site: Site, scene: Scene, others: [Label]) -> List<Label> {
  room_touching(scene.frame, site, scene, others)
}

fn room_touching(reach: Rect, site: Site, scene: Scene, others: [Label]) -> List<Label> {
  var room = List<Label>()
  for form, size in site.forms {
    if site.only_form is some(only) and form != only { continue }
    for top in reach.top - size.height..=reach.bottom {
      for left in reach.left - size.width..=reach.right {
        rect = Rect.at(left, top, size.width, size.height)
        if not (is_on_its_side(rect, site, scene.gap) and is_box_free(rect, scene, others)) {
          continue
        }

        if space(rect, site.marker) == scene.gap {
          room.push(Label { form, rect, pointer: none })
        } else if is_line_free(line_to(rect, site), site, scene, others) {
          room.push(Label { form, rect, pointer: line_to(rect, site) })
        }
      }
    }
  }

  room
}

// Where the name could go if nothing else were there, not even the frame. An essential name could
// also go anywhere in the frame.
pub fn positions_of(site: Site, scene: Scene) -> List<Label> {
  reach = site.marker.grown(scene.gap + 48)
  bounds = if site.is_essential { reach.union(scene.frame) } else { reach }
  var positions = List<Label>()
  for form, size in site.forms {
    if site.only_form is some(only) and form != only { continue }
    for top in bounds.top - size.height..=bounds.bottom {
      for left in bounds.left - size.width..=bounds.right {
        rect = Rect.at(left, top, size.width, size.height)
        beyond = space(rect, site.marker) - scene.gap
        if beyond < 0 or (beyond > 48 and not scene.frame.contains(rect)) { continue }
        if not is_on_its_side(rect, site, scene.gap) { continue }
        positions.push(Label {
          form,
          rect,
          pointer: if beyond > 0 { line_to(rect, site) } else { none },
        })
      }
    }
  }

  positions
}

// Whether this one thing is enough to keep the name from that position.
pub fn rules_out(
  obstacle: Obstacle,
  label: Label,
  own: Site,
  scene: Scene,
  labels: [Label?],
) -> Bool {
  match obstacle {
    :frame => not scene.frame.contains(label.rect)
    :area(area) => {
      rect = scene.areas[area].rect
      space(label.rect, rect) < 0 or (space(own.marker, rect) > 0 and crosses(label, rect))
    }
    :marker(site) => {
      rect = scene.sites[site].marker
      space(label.rect, rect) < scene.gap
        or (not own.is_essential and space(own.marker, rect) >= 0 and crosses(label, rect))
    }
    :label(site) => labels[site] is some(other)
      and (space(label.rect, other.rect) < scene.gap or crosses(label, other.rect))
    :pointer(site) => labels[site]?.pointer is some(theirs)
      and (theirs.touches(label.rect) or (label.pointer is some(line) and line.meets(theirs)))
  }
}

fn crosses(label: Label, rect: Rect) -> Bool { label.pointer is some(line) and line.touches(rect) }

pub fn is_doubtful(label: Label, site: Site, scene: Scene) -> Bool {
  to_own = space(label.rect, site.marker)
  if label.pointer is not none and to_own >= scene.gap + 6 { return false }
  scene.sites.any(other => {
    space(other.marker, site.marker) >= 0 and space(label.rect, other.marker) <= to_own
  })
}

pub fn is_far(label: Label, site: Site, gap: Int) -> Bool {
  label.rect.space_to(site.marker) > gap + 48
}

// Whether the site could push the other's name out. Among essential names, priority still counts.
pub fn is_below(other: Site, site: Site) -> Bool {
  other.pin is none and (other.is_essential, other.priority) < (site.is_essential, site.priority)
}

// The owner's step, from 1 for the best, and then the form in the steps where that counts.
pub fn step_of(label: Label, site: Site, scene: Scene) -> (Int, Int) {
  match (is_doubtful(label, site, scene), label.pointer) {
    (false, none) => (1, label.form)
    (false, some(_)) => (2, 0)
    (true, none) => (3, label.form)
    (true, some(_)) => (4, 0)
  }
}

pub fn pinned_label(site: Site, gap: Int) -> Label? {
  pin = try site.pin
  form = site.only_form else 0
  left = (site.marker.left + site.marker.right) / 2 + pin.x
  top = (site.marker.top + site.marker.bottom) / 2 + pin.y
  rect = Rect.at(left, top, site.forms[form].width, site.forms[form].height)
  Label {
    form,
    rect,
    pointer: if space(rect, site.marker) > gap { line_to(rect, site) } else { none },
  }
}

// The pinned sites from most to least important, with the first listed ahead among equals.
pub fn pins_in_turn(scene: Scene) -> List<Size> {
  all: List<Size> = List.filled_by(scene.sites.size, index => index)
  all
    .filter(index => scene.sites[index].pin is not none)
    .sorted_by(index => (not scene.sites[index].is_essential, -scene.sites[index].priority, index))
}

// The pins that break a rule, alone or with a pin already kept, in the editor's order.
pub fn pins_without_room(scene: Scene) -> List<Size> {
  var kept = List<Label>(), refused = List<Size>()
  for index in pins_in_turn(scene) {
    site = scene.sites[index]
    label = pinned_label(site, scene.gap) else panic("the site is pinned")
    has_room = is_box_free(label.rect, scene, kept)
      and not (label.pointer is some(line) and not is_line_free(line, site, scene, kept))
    if has_room { kept.push(label) } else { refused.push(index) }
  }

  refused.sorted()
}
