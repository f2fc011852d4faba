// The positions that a name may take, and how much worse each reads than the ideal one.
import ./geometry { Line, Point, Rect }
import ./layout { Label, obeys_form_and_side }
import ./map_file { Side }
import ./open_space
import ./reach
import ./scene { Site }

pub data Spot { label: Label, cost: Int }

// The costs put the remedies in order: move a name, then shorten it, then connect it by a line.
const slide_cost = 3
const corner_cost = 12
const next_form_cost = 30  // More than the worst position, even with another marker close by
const slant_cost = 4

// How far beyond the gap the regular positions on a line lie.
const pointer_steps = [10, 20, 32, reach.beyond_gap]

table side_cost(side: Side) -> Int {
  :right => 0
  :left  => 2
  :above => 4
  :below => 5
}

// A way to go from the marker, in hundredths, and how many quarters of the label lie to the left of
// the point that's reached and above it.
data Heading { x: Int, y: Int, quarters_left: Int, quarters_above: Int }

// From level to upright, down and to the right. The other headings mirror these.
const headings = [
  Heading { x: 100, y: 0, quarters_left: 0, quarters_above: 2 },
  Heading { x: 92, y: 38, quarters_left: 0, quarters_above: 2 },
  Heading { x: 71, y: 71, quarters_left: 0, quarters_above: 0 },
  Heading { x: 38, y: 92, quarters_left: 1, quarters_above: 0 },
  Heading { x: 0, y: 100, quarters_left: 2, quarters_above: 0 },
]

// The positions around the marker that obey the name's form and side, cheapest first.
pub fn around(site: Site, gap: Int) -> List<Spot> {
  claim result.size > 0

  var spots = List<Spot>()
  for form in 0..site.forms.size {
    invariant if form > (site.only_form else 0) {
      any spot in spots { obeys_form_and_side(site, spot.label, gap) }
    }

    spots.append(beside_marker(site, form, gap))
    spots.append(on_pointers(site, form, gap))
  }

  spots.retain(spot => spot.label.has_form_and_side(site, gap))
  spots.sort_by_int(spot => spot.cost)
  spots
}

// Positions within the bounds that obey the name's form and side, and overlap none of the
// obstacles, which include the marker.
pub fn between(site: Site, gap: Int, bounds: Rect, obstacles: [Rect]) -> List<Spot> {
  allowed = site.clip_to_side(bounds, gap) else return []
  center = site.center()
  var spots = List<Spot>()
  for form, size in site.forms {
    if not site.may_show(form) { continue }
    centered =
      Rect.at(center.x - size.width / 2, center.y - size.height / 2, size.width, size.height)
    for rect in open_space.find(allowed, obstacles, centered) {
      spots.push(at(site, form, gap, rect))
    }
  }

  spots
}

// The form in this rectangle, with a line unless that's right beside the marker.
pub fn at(site: Site, form: Size, gap: Int, rect: Rect) -> Spot {
  if rect.grown(gap + 1).overlaps(site.marker) { return squeezed_in(form, rect) }
  pointed_at(site, form, rect)
}

// Where the site's label is pinned, if it is. There may be no room there.
pub fn pinned(site: Site, gap: Int) -> Spot? {
  pin = try site.pin
  form = site.only_form else 0
  size = site.forms[form]
  center = site.center()
  at(site, form, gap, Rect.at(center.x + pin.x, center.y + pin.y, size.width, size.height))
}

// Visits every position of this form that's right beside the marker, a pixel at a time.
pub fn each_beside(site: Site, form: Size, gap: Int, visit: fn(Spot)) {
  width = site.forms[form].width
  height = site.forms[form].height
  clear = site.marker.grown(gap)
  for left in [clear.right, clear.left - width] {
    for top in clear.top - height..=clear.bottom {
      visit(squeezed_in(form, Rect.at(left, top, width, height)))
    }
  }

  for top in [clear.top - height, clear.bottom] {
    for left in clear.left - width + 1..clear.right {
      visit(squeezed_in(form, Rect.at(left, top, width, height)))
    }
  }
}

// A position beside the marker that needn't be one of the regular ones.
fn squeezed_in(form: Size, rect: Rect) -> Spot {
  Spot { label: Label { form, rect, pointer: none }, cost: form_cost(form) + corner_cost }
}

// A label of one pixel, on a line, for each of the frame's pixels that border these bounds. The
// marker has to be clear of those.
pub fn ways_out(site: Site, bounds: Rect, frame: Rect) -> List<Label> {
  var pixels = List<Rect>()
  for x in bounds.left..bounds.right {
    pixels.extend([Rect.at(x, bounds.top - 1, 1, 1), Rect.at(x, bounds.bottom, 1, 1)])
  }

  for y in bounds.top..bounds.bottom {
    pixels.extend([Rect.at(bounds.left - 1, y, 1, 1), Rect.at(bounds.right, y, 1, 1)])
  }

  pixels.filter(pixel => frame.contains(pixel)).map(pixel => pointed_at(site, 0, pixel).label)
}

// Spots with a better remedy than this label's cost less than this, and no others do.
pub fn remedy_cost(site: Site, label: Label) -> Int {
  if label.pointer is none { form_cost(label.form) } else { pointer_cost(site) }
}

fn form_cost(form: Size) -> Int { form * next_form_cost }

// A line costs more than the name's last short form, and more than any name's first. Each pixel of
// it adds 1.
fn pointer_cost(site: Site) -> Int { form_cost(max(site.forms.size, 2)) + 10 }

// Five positions along each side of the marker, and one off each corner.
fn beside_marker(site: Site, form: Size, gap: Int) -> List<Spot> {
  claim if site.may_show(form) {
    any spot in result { obeys_form_and_side(site, spot.label, gap) }
  }

  width = site.forms[form].width
  height = site.forms[form].height
  center = site.center()
  clear = site.marker.grown(gap)
  var positions = List<(Int, Int, Int)>()

  for side in Side.all {
    for quarters in 0..=4 {
      slid_left = center.x - width * quarters / 4
      slid_top = center.y - height * quarters / 4
      (left, top) = match side {
        :right => (clear.right, slid_top)
        :left => (clear.left - width, slid_top)
        :above => (slid_left, clear.top - height)
        :below => (slid_left, clear.bottom)
      }

      positions.push((left, top, side_cost(side) + slide_cost * (quarters - 2).abs()))
    }
  }

  for left in [clear.right, clear.left - width] {
    for top in [clear.top - height, clear.bottom] { positions.push((left, top, corner_cost)) }
  }

  positions.map(((left, top, cost)) => Spot {
    label: Label { form, rect: Rect.at(left, top, width, height), pointer: none },
    cost: cost + form_cost(form),
  })
}

fn all_headings() -> List<Heading> {
  var all = List<Heading>()
  for heading in headings {
    left = Heading { ..heading, x: -heading.x, quarters_left: 4 - heading.quarters_left }
    for level in [heading, left] {
      all.push_unique(Heading { ..level, y: -level.y, quarters_above: 4 - level.quarters_above })
      all.push_unique(level)
    }
  }

  all
}

const compass: List<Heading> = all_headings()

// Positions in 16 directions, at each distance.
fn on_pointers(site: Site, form: Size, gap: Int) -> List<Spot> {
  width = site.forms[form].width
  height = site.forms[form].height
  center = site.center()
  var spots = List<Spot>()
  for heading in compass {
    for step in pointer_steps {
      distance = site.radius() + gap + step
      anchor = Point {
        x: center.x + heading.x * distance / 100,
        y: center.y + heading.y * distance / 100,
      }

      left = anchor.x - width * heading.quarters_left / 4
      top = anchor.y - height * heading.quarters_above / 4
      rect = Rect.at(left, top, width, height)

      // A short, slanted step doesn't get past the corner of a large marker.
      if not rect.grown(gap).overlaps(site.marker) { spots.push(at(site, form, gap, rect)) }
    }
  }

  spots
}

// The rectangle alone decides the line, so a label that's pinned where it was keeps its room.
fn pointed_at(site: Site, form: Size, rect: Rect) -> Spot {
  center = site.center()
  tip = rect.nearest_to(center)
  slant = if tip.x != center.x and tip.y != center.y { slant_cost } else { 0 }
  Spot {
    label: Label { form, rect, pointer: Line { from: rim_toward(site, tip), to: tip } },
    cost: form_cost(form) + pointer_cost(site) + center.distance_to(tip) + slant,
  }
}

// A line starts on the dot's rim, so that places which share a pixel can each have one.
pub fn rim_toward(site: Site, tip: Point) -> Point {
  center = site.center()
  length = center.distance_to(tip)
  Point {
    x: center.x + (tip.x - center.x) * site.radius() / length,
    y: center.y + (tip.y - center.y) * site.radius() / length,
  }
}
