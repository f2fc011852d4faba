// The editor's JSON file. Points and areas are in the map's own units, which scale with the screen.
// Labels and markers are in screen pixels, and keep their size.
import json { Json }
import unicode

// Far beyond any screen. It keeps the geometry's products well inside an Int.
pub const max_pixels = 1_000_000

pub type Pixels = Int where 1 <= it <= max_pixels
pub type Gap = Int where 0 <= it <= max_pixels

// A browser measures text in fractions of a pixel.
pub type Measured = F64 where 0.0 < it <= 1e6, "must be above 0, and at most 1000000"

// In map units. The limit keeps scaling from overflowing.
pub type Position = F64 where -1e12 <= it <= 1e12, "must be from -1e12 to 1e12"
pub type Extent = F64 where 0.0 < it <= 1e12, "must be above 0, and at most 1e12"

pub type Name = Text where not unicode.trim(it).is_empty(), "can't be blank"
type Widths = List<Pixels> where not it.is_empty(), "needs at least one width"

pub data MapSize { width: Extent, height: Extent }
pub data ShortForm { text: Name, width: Measured, height: Measured }

// 0 is the full name, and short forms count from 1.
pub type FormNumber = Int where it >= 0, "can't be negative"

pub type Side = right | left | above | below

// A label's top left corner, in pixels to the right of its dot's center and below it.
pub data Pin { x: Offset, y: Offset }
pub type Offset = Int where -max_pixels <= it <= max_pixels

// What the editor has decided for a place. An entry without widths applies wherever no other does.
pub data Override {
  widths: List<Int>? = none,
  form: FormNumber? = none,
  side: Side? = none,
  pin: Pin? = none,
  hide: Bool = false,
}

pub data Place {
  name: Name,
  x: Position,
  y: Position,
  width: Measured,
  height: Measured,
  short_forms: List<ShortForm> = [],
  priority: Int = 0,
  essential: Bool = false,
  marker_radius: Pixels = 3,
  overrides: List<Override> = [],
}

pub table Corner | is_right: Bool | is_bottom: Bool {
  top_left       | false          | false
  top_right      | true           | false
  bottom_left    | false          | true
  bottom_right   | true           | true
}

// An area with a corner, such as a legend, doesn't scale. Its numbers are screen pixels, and x and
// y are measured inward from that corner of the frame.
pub data KeepClear {
  name: Name,
  x: Position,
  y: Position,
  width: Extent,
  height: Extent,
  corner: Corner? = none,
}

// At this width, places of a lower priority are hidden.
pub data Cutoff { width: Int, priority: Int }

pub data MapFile {
  map: MapSize,
  widths: Widths,
  places: List<Place>,
  keep_clear: List<KeepClear> = [],
  gap: Gap = 2,
  hide_below: List<Cutoff> = [],
}

MapFile is Json

pub data Mistake { message: Text }

pub spec fn has_no_forbidden_hide(place: Place) -> Bool {
  every entry in place.overrides {
    if entry.hide { not place.essential and entry.pin is none }
  }
}

pub fn read(source: [u8]) -> MapFile {
  claim if succeeds {
    every place in result.places { has_no_forbidden_hide(place) }
  }

  file = json.decode_strict<MapFile>(source) catch e { fail Mistake { message: "{e}" } }
  file.validate()
  file
}

// The map's height on a screen of this width, or none if that's out of range.
pub fn MapSize.height_at(self, width: Pixels) -> Pixels? {
  claim if result is some(height) { F64(height) == (@height * F64(width) / @width).round() }

  (@height * F64(width) / @width).round().to_int(1, max_pixels)
}

// The one entry that applies at this width, or else one that leaves the place automatic.
pub fn Place.override_at(self, width: Int) -> Override {
  claim if @overrides.any(entry => entry.widths is some(widths) and widths.has(width)) {
    @overrides.has(result) and result.widths is some(widths) and widths.has(width)
  } else if @overrides.any(entry => entry.widths is none) {
    @overrides.has(result) and result.widths is none
  } else {
    result == Override {}
  }

  @overrides.first_where(entry => entry.widths is some(widths) and widths.has(width))
    else @overrides.first_where(entry => entry.widths is none)
    else Override {}
}

// The priority that `hide_below` gives for this width, if it names the width.
pub fn MapFile.cutoff_at(self, width: Int) -> Int? {
  claim match result {
    some(priority) => @hide_below.has(Cutoff { width, priority })
    none => every entry in @hide_below { entry.width != width }
  }

  @hide_below.first_where(entry => entry.width == width)?.priority
}

// Essential places and pinned labels are never dropped, so a cutoff doesn't apply to them.
pub fn Place.is_hidden_by(self, override: Override, cutoff: Int?) -> Bool {
  if override.hide { return true }
  if @essential or override.pin is not none { return false }
  cutoff is some(priority) and @priority < priority
}

fn MapFile.validate(self) {
  var seen = Set<Int>()
  for width in @widths {
    if seen.has(width) {
      fail Mistake { message: "the width {width} is listed twice" }
    }

    seen.add(width)

    if @map.height_at(width) is none {
      fail Mistake { message: "at width {width}, the map isn't 1 to {max_pixels} pixels tall" }
    }
  }

  if @mistake_in_cutoffs(seen) is some(mistake) { fail Mistake { message: "hide_below {mistake}" } }

  for index, place in @places {
    if not (0.0 <= place.x <= @map.width and 0.0 <= place.y <= @map.height) {
      fail Mistake { message: "places[{index}] ({place.name}) is outside the map" }
    }

    if place.mistake_in_overrides(seen) is some(mistake) {
      fail Mistake { message: "places[{index}] ({place.name}) {mistake}" }
    }
  }

  for index, area in @keep_clear {
    if not area.is_on(@map) {
      fail Mistake { message: "keep_clear[{index}] ({area.name}) is outside the map" }
    }
  }
}

fn MapFile.mistake_in_cutoffs(self, map_widths: Set<Int>) -> Text? {
  var seen = Set<Int>()
  for entry in @hide_below {
    width = entry.width
    if not map_widths.has(width) { return "has the width {width}, which the map doesn't list" }
    if seen.has(width) { return "has the width {width} twice" }
    seen.add(width)
  }

  none
}

fn Place.mistake_in_overrides(self, map_widths: Set<Int>) -> Text? {
  claim if result is none { has_no_forbidden_hide(self) }

  if @overrides.count(entry => entry.widths is none) > 1 {
    return "has more than one override without widths"
  }

  var seen = Set<Int>()
  for entry in @overrides {
    if @mistake_in(entry) is some(mistake) { return mistake }
    widths = entry.widths else continue
    if widths.is_empty() { return "has an override whose widths are empty" }
    for width in widths {
      if not map_widths.has(width) {
        return "overrides the width {width}, which the map doesn't list"
      }

      if seen.has(width) { return "overrides the width {width} twice" }
      seen.add(width)
    }
  }

  none
}

fn Place.mistake_in(self, entry: Override) -> Text? {
  if entry.hide and @essential { return "is essential, so it can't be hidden" }
  if entry.hide and (entry.form is not none or entry.side is not none or entry.pin is not none) {
    return "can't be hidden and also given a form, a side or a pin"
  }

  if entry.pin is not none and entry.side is not none { return "can't have both a pin and a side" }
  if entry.form is some(form) and form > @short_forms.size {
    return "has no form {form}, since its last is {@short_forms.size}"
  }

  none
}

// An area that scales may hang over the map's edge, so long as some of it is on the map.
fn KeepClear.is_on(self, map: MapSize) -> Bool {
  right = @x + @width
  bottom = @y + @height
  if @corner is none {
    return @x < map.width and right > 0.0 and @y < map.height and bottom > 0.0
  }

  @x >= 0.0 and @y >= 0.0 and right <= F64(max_pixels) and bottom <= F64(max_pixels)
}
