// The map at one screen width, with everything in whole pixels.
part scene_spec

import ./geometry { Point, Rect }
import ./map_file {
  Extent, Gap, KeepClear, MapFile, MapSize, Measured, Override, Pin, Pixels, Place, Position, Side,
}

// One approved way to write a name.
pub data Form { text: Text, width: Pixels, height: Pixels }

// The full name, and then its short forms in the editor's order.
pub type Forms = List<Form> where it.size > 0

// Its center is a whole point, so a center and a radius say exactly where it is.
pub type Square = Rect
  where it.right - it.left == it.bottom - it.top and (it.right - it.left) % 2 == 0

// A place, as it appears at this width. The whole square around its dot counts as the marker.
pub data Site {
  marker: Square,
  forms: Forms,
  priority: Int,
  is_essential: Bool,
  place: Size = 0,  // Its position in the editor's list, which has the hidden places too
  only_form: Size? = none,
  side: Side? = none,
  pin: Pin? = none,
} where if only_form is some(form) { form < forms.size }

// A place that's hidden at this width has no site, so nothing can take account of it.
pub data Hidden { place: Size, name: Text }

pub data Area { name: Text, rect: Rect }
pub type Frame = Rect where it.left == 0 and it.top == 0

pub data Scene {
  frame: Frame,
  gap: Gap,
  sites: List<Site>,
  areas: List<Area>,
  hidden: List<Hidden> = [],
}

pub fn Site.name(self) -> Str { @forms[0].text }

pub fn Site.is_pinned(self) -> Bool { @pin is not none }

pub fn Site.may_show(self, form: Size) -> Bool { @only_form is none or @only_form == form }

// Whether a later form that the name may show is no larger. Wherever this form has room, that one
// has room on the same line.
pub fn Site.has_smaller_form(self, form: Size) -> Bool {
  size = @forms[form]
  @only_form is none
    and @forms[form + 1..].any(other => other.width <= size.width and other.height <= size.height)
}

pub fn Site.importance(self) -> (Bool, Int) { (@is_essential, @priority) }

pub fn Site.outranks(self, other: Site) -> Bool { @importance() > other.importance() }

pub fn Site.radius(self) -> Int { @marker.width() / 2 }

pub fn Site.center(self) -> Point {
  Point { x: @marker.left + @radius(), y: @marker.top + @radius() }
}

// The form lies in this exactly when it's at most `space` pixels from the marker.
pub fn Site.form_bounds(self, form: Size, space: Int) -> Rect {
  size = @forms[form]
  near = @marker.grown(space)
  near
    .extended_to(Point { x: near.left - size.width, y: near.top - size.height })
    .extended_to(Point { x: near.right + size.width, y: near.bottom + size.height })
}

// Every label that's at most `space` pixels from the marker lies in this.
pub fn Site.surroundings(self, space: Int) -> Rect {
  var bounds = @marker
  for form in 0..@forms.size { bounds = bounds.union(@form_bounds(form, space)) }
  bounds
}

// The part of these bounds that's on the name's side of its marker, and beyond the gap. That's all
// of them if it may take any side.
pub fn Site.clip_to_side(self, bounds: Rect, gap: Int) -> Rect? {
  var left = bounds.left, top = bounds.top, right = bounds.right, bottom = bounds.bottom
  match @side else return bounds {
    :right => left = max(left, @marker.right + gap)
    :left => right = min(right, @marker.left - gap)
    :above => bottom = min(bottom, @marker.top - gap)
    :below => top = max(top, @marker.bottom + gap)
  }

  if left < right and top < bottom { Rect { left, top, right, bottom } } else { none }
}

// `file` comes from map_file.read, and `width` is one of its widths.
pub fn Scene.of(file: MapFile, width: Pixels) -> Scene {
  claim is_scaled(file, width, result)

  height = file.map.height_at(width) else panic("the height was checked when the file was read")
  across = Axis { units: file.map.width, pixels: width }
  down = Axis { units: file.map.height, pixels: height }
  cutoff = file.cutoff_at(width)
  var sites = List<Site>(), hidden = List<Hidden>()
  for index, place in file.places {
    override = place.override_at(width)
    if place.is_hidden_by(override, cutoff) {
      hidden.push(Hidden { place: index, name: place.name })
    } else {
      sites.push(site_of(place, index, override, across, down))
    }
  }

  Scene {
    frame: Rect.at(0, 0, width, height),
    gap: file.gap,
    sites,
    areas: file.keep_clear.map(area => area_of(area, across, down)),
    hidden,
  }
}

type Axis { units: Extent, pixels: Pixels }

fn Axis.scale(self, position: F64) -> F64 { position * F64(@pixels) / @units }

// Every pixel that the stretch reaches into, as far as the frame goes.
fn Axis.cover(self, start: Position, length: Extent) -> (Int, Int) {
  claim covers_scaled(result.0, result.1, start, length, @units, @pixels)

  first = @scale(start).floor().to_int_clamped(0, @pixels - 1)
  (first, @scale(start + length).ceil().to_int_clamped(first + 1, @pixels))
}

// The same for a stretch that's given in pixels from an edge, and may run past the other one.
fn Axis.cover_from_edge(self, offset: Position, length: Extent, from_far_edge: Bool) -> (Int, Int) {
  claim if from_far_edge {
    covers(@pixels - result.1, @pixels - result.0, offset, length)
  } else {
    covers(result.0, result.1, offset, length)
  }

  near = whole(offset.floor())
  far = max(near + 1, whole((offset + length).ceil()))
  if from_far_edge { (@pixels - far, @pixels - near) } else { (near, far) }
}

fn site_of(place: Place, index: Size, override: Override, across: Axis, down: Axis) -> Site {
  claim result.place == index and has_details_of(place, result) and carries(result, override)
  claim is_nearest(
    result.marker.left + place.marker_radius,
    scaled(place.x, across.units, across.pixels),
  )
  claim is_nearest(
    result.marker.top + place.marker_radius,
    scaled(place.y, down.units, down.pixels),
  )

  var forms: List<Form> = [form_of(place.name, place.width, place.height)]
  for short in place.short_forms { forms.push(form_of(short.text, short.width, short.height)) }

  x = nearest(across.scale(place.x))
  y = nearest(down.scale(place.y))
  radius = place.marker_radius
  Site {
    marker: Rect.at(x - radius, y - radius, 2 * radius, 2 * radius),
    forms,
    priority: place.priority,
    is_essential: place.essential,
    place: index,
    only_form: override.form.map(form => Size(form)),
    side: override.side,
    pin: override.pin,
  }
}

fn form_of(text: Str, width: Measured, height: Measured) -> Form {
  claim is_form_for(text, width, height, result)

  Form { text, width: whole(width.ceil()), height: whole(height.ceil()) }
}

fn area_of(area: KeepClear, across: Axis, down: Axis) -> Area {
  ((left, right), (top, bottom)) = match area.corner {
    none => (across.cover(area.x, area.width), down.cover(area.y, area.height))
    some(corner) => (
      across.cover_from_edge(area.x, area.width, from_far_edge: corner.is_right),
      down.cover_from_edge(area.y, area.height, from_far_edge: corner.is_bottom),
    )
  }

  Area { name: area.name, rect: Rect { left, top, right, bottom } }
}

fn nearest(pixels: F64) -> Int {
  claim is_nearest(result, pixels)

  whole(pixels.round())
}

fn whole(pixels: F64) -> Int {
  pixels.to_int() else panic("ranges were checked when the file was read")
}
