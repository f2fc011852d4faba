// A finished layout, and the check that stands between the search and the output. The search is
// free to change, since whatever it proposes has to get past `Layout.of`.
part layout_attachment

import ./geometry {
  Point, Line, Rect, has_a_point_in, has_every_pixel, share_a_pixel, share_a_point, space_between,
}
import ./map_file { Gap, Pin }
import ./scene { Scene, Site }

// `form` is a position in the site's forms, so 0 is the full name.
pub data Label { form: Size, rect: Rect, pointer: Line? }

// The smallest rectangle around the label and its pointer.
pub fn Label.bounds(self) -> Rect {
  line = @pointer else return @rect
  @rect.extended_to(line.from).extended_to(line.to)
}

// Each site has an entry in `labels`, which is none if its name is omitted.
pub type Layout { pub readonly scene: Scene, pub readonly labels: List<Label?> }
  claim keeps_the_rules(@scene, @labels)

pub spec fn keeps_the_rules(scene: Scene, labels: [Label?]) -> Bool {
  labels.size == scene.sites.size and every i in 0..labels.size {
    match labels[i] {
      none => not scene.sites[i].is_essential and scene.sites[i].pin is none
      some(label) => is_approved(scene.sites[i], label)
        and obeys_override(scene.sites[i], label, scene.gap)
        and is_in_the_open(scene, label.rect)
        and belongs_to(scene, scene.sites[i], label)
        and every j in 0..labels.size {
          if j != i and labels[j] is some(other) { stays_off(label, other, scene.gap) }
        }
    }
  }
}

spec fn is_approved(site: Site, label: Label) -> Bool {
  label.form < site.forms.size
    and label.rect.right - label.rect.left == site.forms[label.form].width
    and label.rect.bottom - label.rect.top == site.forms[label.form].height
}

spec fn obeys_override(site: Site, label: Label, gap: Int) -> Bool {
  obeys_form_and_side(site, label, gap)
    and if site.pin is some(pin) { obeys_pin(site, pin, label, gap) }
}

pub spec fn obeys_form_and_side(site: Site, label: Label, gap: Int) -> Bool {
  (site.only_form is none or site.only_form == label.form) and match site.side {
    none => true
    some(:left) => site.marker.left - label.rect.right >= gap
    some(:right) => label.rect.left - site.marker.right >= gap
    some(:above) => site.marker.top - label.rect.bottom >= gap
    some(:below) => label.rect.top - site.marker.bottom >= gap
  }
}

spec fn obeys_pin(site: Site, pin: Pin, label: Label, gap: Int) -> Bool {
  2 * (label.rect.left - pin.x) == site.marker.left + site.marker.right
    and 2 * (label.rect.top - pin.y) == site.marker.top + site.marker.bottom
    and (site.only_form is not none or label.form == 0)
    and (label.pointer is none) == (space_between(label.rect, site.marker) == gap)
}

spec fn is_in_the_open(scene: Scene, rect: Rect) -> Bool {
  has_every_pixel(scene.frame, rect)
    and (every area in scene.areas { not share_a_pixel(rect, area.rect) })
    and (every site in scene.sites { not share_a_pixel(rect, site.marker) })
    and (every site in scene.sites { space_between(rect, site.marker) >= scene.gap })
}

spec fn stays_off(label: Label, other: Label, gap: Int) -> Bool {
  not share_a_pixel(label.rect, other.rect)
    and space_between(label.rect, other.rect) >= gap
    and if label.pointer is some(line) {
      not has_a_point_in(line, other.rect)
        and if other.pointer is some(other_line) { not share_a_point(line, other_line) }
    }
}

// Returns none if the labels break a rule.
pub fn Layout.of(scene: Scene, labels: [Label?]) -> Layout? {
  claim if result is some(layout) { identical(layout.scene, scene) and layout.labels == labels }

  if labels.size != scene.sites.size { return none }
  for index, entry in labels {
    site = scene.sites[index]
    is_allowed = match entry {
      none => not site.is_essential and not site.is_pinned()
      some(label) => has_approved_size(site, label)
        and label.obeys(site, scene.gap)
        and is_open(scene, label.rect)
        and is_attached(scene, site, label)
        and avoids_others(labels, index, label, scene.gap)
    }

    if not is_allowed { return none }
  }

  Layout { scene, labels }
}

fn has_approved_size(site: Site, label: Label) -> Bool {
  claim result == is_approved(site, label)

  form = site.forms.get(label.form) else return false
  label.rect.width() == form.width and label.rect.height() == form.height
}

fn Label.obeys(self, site: Site, gap: Int) -> Bool {
  claim result == obeys_override(site, self, gap)

  @has_form_and_side(site, gap) and @is_at_pin(site, gap)
}

pub fn Label.has_form_and_side(self, site: Site, gap: Int) -> Bool {
  claim result == obeys_form_and_side(site, self, gap)

  site.may_show(@form) and site.clip_to_side(@rect, gap) == @rect
}

fn Label.is_at_pin(self, site: Site, gap: Int) -> Bool {
  pin = site.pin else return true
  center = site.center()
  @rect.left == center.x + pin.x
    and @rect.top == center.y + pin.y
    and @form == (site.only_form else 0)
    and (@pointer is none) == (@rect.space_to(site.marker) == gap)
}

fn is_open(scene: Scene, rect: Rect) -> Bool {
  claim result == is_in_the_open(scene, rect)

  scene.frame.contains(rect)
    and not scene.areas.any(area => rect.overlaps(area.rect))
    and not scene.sites.any(site => rect.is_closer_than(scene.gap, site.marker))
}

fn avoids_others(labels: [Label?], own: Size, label: Label, gap: Gap) -> Bool {
  claim if result {
    every j in 0..labels.size {
      if j != own and labels[j] is some(other) { stays_off(label, other, gap) }
    }
  }

  for index, entry in labels {
    if index != own and entry is some(other) and not avoids(label, other, gap) { return false }
  }

  true
}

fn avoids(label: Label, other: Label, gap: Gap) -> Bool {
  claim if result { stays_off(label, other, gap) }

  if label.rect.is_closer_than(gap, other.rect) { return false }
  line = label.pointer else return true
  if line.touches(other.rect) { return false }
  not (other.pointer is some(other_line) and line.meets(other_line))
}
