// Writes layout.json, which a page or a drawing script reads.
part coordinates_spec

import json { Json }
import ./arrange { Omission, Outcome }
import ./geometry { Line, Rect, has_pixel, share_a_point }
import ./layout { Label, Layout }
import ./obstacles { Obstacle }
import ./scene { Scene, Site }

data Document { widths: List<Width> }
type Width = placed(Placed) | failed(Failed)

data Placed {
  width: Int,
  height: Int,
  markers: List<Marker>,
  labels: List<Written>,
  omitted: List<Missing>,
  hidden: List<NamedPlace>?,
}

data Failed { width: Int, height: Int, unplaced: List<Missing>, hidden: List<NamedPlace>? }

// `place` and `area` are positions in the editor's lists, since names needn't be unique.
data Marker { place: Int, name: Text, x: Int, y: Int, radius: Int }

data Written {
  place: Int,
  name: Text,
  text: Text,
  x: Int,
  y: Int,
  width: Int,
  height: Int,
  pointer: Line?,
  pinned: Bool?,  // True, or else left out
}

data Missing { place: Int, name: Text, blocked_by: List<Blocker> }

type Blocker =
  | frame
  | keep_clear(NamedArea)
  | marker(NamedPlace)
  | label(NamedPlace)
  | pointer(NamedPlace)

data NamedArea { area: Int, name: Text }
data NamedPlace { place: Int, name: Text }

Document is Json
Width is Json { tag = :member("status") }
Blocker is Json { tag = :member("kind") }

pub fn encode(outcomes: [Outcome]) -> Text {
  claim reports(result.bytes, outcomes)

  json.pretty(json.encode(Document { widths: outcomes.map(width_of) })) + "\n"
}

fn width_of(outcome: Outcome) -> Width {
  claim records(result, outcome)
  claim if result is :placed(placed) { is_safe_to_draw(placed) }

  scene = outcome.scene()
  width = scene.frame.width()
  height = scene.frame.height()
  match outcome {
    :placed(layout, omitted) => {
      placed = Placed {
        width,
        height,
        markers: markers_of(scene),
        labels: labels_of(layout),
        omitted: omitted.map(omission => missing_of(scene, omission)),
        hidden: hidden_of(scene),
      }

      proof record_is_safe(placed, layout)
      :placed(placed)
    }
    :failed(_, unplaced) => :failed(Failed {
      width,
      height,
      unplaced: unplaced.map(omission => missing_of(scene, omission)),
      hidden: hidden_of(scene),
    })
  }
}

fn markers_of(scene: Scene) -> List<Marker> {
  claim records_markers(result, scene)

  scene.sites.map(site => {
    center = site.center()
    Marker { place: site.place, name: site.name(), x: center.x, y: center.y, radius: site.radius() }
  })
}

fn labels_of(layout: Layout) -> List<Written> {
  claim records_labels(result, layout)

  var labels = List<Written>()
  for index, entry in layout.labels {
    label = entry else continue
    site = layout.scene.sites[index]
    labels.push(Written {
      place: site.place,
      name: site.name(),
      text: site.forms[label.form].text,
      x: label.rect.left,
      y: label.rect.top,
      width: label.rect.width(),
      height: label.rect.height(),
      pointer: label.pointer,
      pinned: if site.is_pinned() { true } else { none },
    })
  }

  labels
}

fn hidden_of(scene: Scene) -> List<NamedPlace>? {
  claim records_hidden(result, scene)

  if scene.hidden.is_empty() { return none }
  scene.hidden.map(hidden => NamedPlace { place: hidden.place, name: hidden.name })
}

fn missing_of(scene: Scene, omission: Omission) -> Missing {
  claim records_omission(result, scene, omission)

  Missing {
    place: scene.sites[omission.site].place,
    name: scene.sites[omission.site].name(),
    blocked_by: omission.blockers.map(obstacle => blocker_of(scene, obstacle)),
  }
}

fn blocker_of(scene: Scene, obstacle: Obstacle) -> Blocker {
  claim records_blocker(result, scene, obstacle)

  match obstacle {
    :frame => :frame
    :area(area) => :keep_clear(NamedArea { area, name: scene.areas[area].name })
    :marker(site) => :marker(named_place(scene.sites[site]))
    :pointer(site) => :pointer(named_place(scene.sites[site]))
    :label(site) => :label(named_place(scene.sites[site]))
  }
}

fn named_place(site: Site) -> NamedPlace { NamedPlace { place: site.place, name: site.name() } }
