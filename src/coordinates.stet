// Writes layout.json, which a page or a drawing script reads.
part coordinates_spec

import json { Json }
import ./arrange { Omission, Outcome }
import ./board { Obstacle }
import ./geometry { Line, Rect, has_pixel, share_a_point }
import ./layout { Label, Layout }
import ./scene { Scene }

data Document { widths: List<Width> }
type Width = placed(Placed) | failed(Failed)

data Placed {
  width: Int,
  height: Int,
  markers: List<Marker>,
  labels: List<Written>,
  omitted: List<Missing>,
}

data Failed { width: Int, height: Int, unplaced: List<Missing> }

// `place` and `area` are positions in the editor's lists, since names needn't be unique.
data Marker { place: Int, name: Text, x: Int, y: Int, radius: Int }

data Written {
  place: Int,
  name: Text,
  text: Text,
  x: Int,
  y: Int,
  width: Int,
  height: Int,
  pointer: Line?,
}

data Missing { place: Int, name: Text, blocked_by: List<Blocker> }

type Blocker =
  | frame
  | keep_clear(NamedArea)
  | marker(NamedPlace)
  | label(NamedPlace)
  | pointer(NamedPlace)

data NamedArea { area: Int, name: Text }
data NamedPlace { place: Int, name: Text }

Document is Json
Width is Json { tag = :member("status") }
Blocker is Json { tag = :member("kind") }

pub fn encode(outcomes: [Outcome]) -> Text {
  claim reports(result.bytes, outcomes)

  json.pretty(json.encode(Document { widths: outcomes.map(width_of) })) + "\n"
}

fn width_of(outcome: Outcome) -> Width {
  claim records(result, outcome)
  claim if result is :placed(placed) { is_safe_to_draw(placed) }

  scene = outcome.scene()
  width = scene.frame.width()
  height = scene.frame.height()
  match outcome {
    :placed(layout, omitted) => {
      placed = Placed {
        width,
        height,
        markers: markers_of(scene),
        labels: labels_of(layout),
        omitted: omitted.map(omission => missing_of(scene, omission)),
      }

      proof record_is_safe(placed, layout)
      :placed(placed)
    }
    :failed(_, unplaced) => :failed(Failed {
      width,
      height,
      unplaced: unplaced.map(omission => missing_of(scene, omission)),
    })
  }
}

fn markers_of(scene: Scene) -> List<Marker> {
  claim records_markers(result, scene)

  List.filled_by(scene.sites.size, place => {
    site = scene.sites[place]
    center = site.center()
    Marker { place, name: site.name(), x: center.x, y: center.y, radius: site.radius() }
  })
}

fn labels_of(layout: Layout) -> List<Written> {
  claim records_labels(result, layout)

  var labels = List<Written>()
  for place, entry in layout.labels {
    label = entry else continue
    site = layout.scene.sites[place]
    labels.push(Written {
      place,
      name: site.name(),
      text: site.forms[label.form].text,
      x: label.rect.left,
      y: label.rect.top,
      width: label.rect.width(),
      height: label.rect.height(),
      pointer: label.pointer,
    })
  }

  labels
}

fn missing_of(scene: Scene, omission: Omission) -> Missing {
  claim records_omission(result, scene, omission)

  Missing {
    place: omission.site,
    name: scene.sites[omission.site].name(),
    blocked_by: omission.blockers.map(obstacle => blocker_of(scene, obstacle)),
  }
}

fn blocker_of(scene: Scene, obstacle: Obstacle) -> Blocker {
  claim records_blocker(result, scene, obstacle)

  match obstacle {
    :frame => :frame
    :area(area) => :keep_clear(NamedArea { area, name: scene.areas[area].name })
    :marker(place) => :marker(NamedPlace { place, name: scene.sites[place].name() })
    :pointer(place) => :pointer(NamedPlace { place, name: scene.sites[place].name() })
    :label(place) => :label(NamedPlace { place, name: scene.sites[place].name() })
  }
}
