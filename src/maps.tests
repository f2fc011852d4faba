// Map files for the tests of the whole program. These types aren't map_file's, so that a change to
// a field's name or default shows up in the tests. A field that's none is left out of the file.
import json { Json }

pub data MapSource {
  map: Extent,
  widths: List<Int>,
  places: List<Place>,
  gap: Int? = none,
  keep_clear: List<Area>? = none,
  hide_below: List<Cutoff>? = none,
}

pub data Extent { width: Int, height: Int }
pub data Cutoff { width: Int, priority: Int }
pub data Area { name: Text, x: Int, y: Int, width: Int, height: Int, corner: Text? = none }

pub data Place {
  name: Text,
  x: Int,
  y: Int,
  width: F64,
  height: Int,
  priority: Int?,
  essential: Bool?,
  marker_radius: Int? = none,
  short_forms: List<ShortForm>? = none,
  overrides: List<Override>? = none,
}

pub data ShortForm { text: Text, width: Int, height: Int }
pub data Pin { x: Int, y: Int }

pub data Override {
  widths: List<Int>? = none,
  form: Int? = none,
  side: Text? = none,
  pin: Pin? = none,
  hide: Bool? = none,
}

MapSource is Json

pub fn MapSource.text(self) -> Text { json.encode(self) }

// Its one width is its own, so its units are pixels.
pub fn map_of(width: Int, height: Int, places: [Place]) -> MapSource {
  MapSource { map: Extent { width, height }, widths: [width], places }
}

pub fn MapSource.at(self, widths: [Int]) -> MapSource { MapSource { ..self, widths } }

pub fn MapSource.with_gap(self, gap: Int) -> MapSource { MapSource { ..self, gap } }

pub fn MapSource.keeping_clear(self, areas: [Area]) -> MapSource {
  MapSource { ..self, keep_clear: copy areas }
}

// Each cutoff is a width and a priority.
pub fn MapSource.hiding_below(self, cutoffs: [(Int, Int)]) -> MapSource {
  MapSource { ..self, hide_below: cutoffs.map(((width, priority)) => Cutoff { width, priority }) }
}

pub fn area(name: Str, x: Int, y: Int, width: Int, height: Int) -> Area {
  Area { name, x, y, width, height }
}

// The defaults suit a map that's 10 tall, with room for one row of labels.
pub fn place(
  name: Str,
  x: Int,
  y: Int = 5,
  width: Int = 20,
  height: Int = 10,
  priority: Int? = none,
  essential: Bool? = none,
) -> Place {
  Place { name, x, y, width: F64(width), height, priority, essential }
}

pub fn Place.with_radius(self, marker_radius: Int) -> Place { Place { ..self, marker_radius } }

pub fn Place.or_short(self, text: Str, width: Int) -> Place {
  Place { ..self, short_forms: [ShortForm { text, width, height: @height }] }
}

pub fn Place.overruled(self, overrides: [Override]) -> Place {
  Place { ..self, overrides: copy overrides }
}

pub fn pin(x: Int, y: Int) -> Override { Override { pin: Pin { x, y } } }

pub fn Place.pinned(self, x: Int, y: Int) -> Place { @overruled([pin(x, y)]) }
