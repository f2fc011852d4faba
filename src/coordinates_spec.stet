// What layout.json has to say.
part of coordinates

pub spec fn reports(text: [u8], outcomes: [Outcome]) -> Bool {
  any document: Document {
    json.means(text, document) and records_all(document, outcomes)
  }
}

spec fn records_all(document: Document, outcomes: [Outcome]) -> Bool {
  document.widths.size == outcomes.size and every i in 0..outcomes.size {
    records(document.widths[i], outcomes[i])
      and if document.widths[i] is :placed(placed) { is_safe_to_draw(placed) }
  }
}

spec fn records(entry: Width, outcome: Outcome) -> Bool {
  match outcome {
    :placed(layout, omitted) => entry is :placed(placed)
      and is_size_of(placed.width, placed.height, layout.scene.frame)
      and records_markers(placed.markers, layout.scene)
      and records_labels(placed.labels, layout)
      and records_missing(placed.omitted, layout.scene, omitted)
      and records_hidden(placed.hidden, layout.scene)
    :failed(scene, unplaced) => entry is :failed(failed)
      and is_size_of(failed.width, failed.height, scene.frame)
      and records_missing(failed.unplaced, scene, unplaced)
      and records_hidden(failed.hidden, scene)
  }
}

spec fn is_size_of(width: Int, height: Int, rect: Rect) -> Bool {
  width == rect.right - rect.left and height == rect.bottom - rect.top
}

spec fn records_markers(markers: [Marker], scene: Scene) -> Bool {
  markers.size == scene.sites.size and every i in 0..markers.size {
    marker = markers[i]
    square = scene.sites[i].marker
    identifies(marker.place, marker.name, i, scene)
      and marker.x - marker.radius == square.left
      and marker.x + marker.radius == square.right
      and marker.y - marker.radius == square.top
      and marker.y + marker.radius == square.bottom
  }
}

// Each of the layout's labels is there once, in the editor's order, and there's no other.
spec fn records_labels(labels: [Written], layout: Layout) -> Bool {
  shown = shown_sites(layout.labels, layout.labels.size)
  labels.size == shown.size
    and every i in 0..labels.size { records_label(labels[i], shown[i], layout) }
}

// The sites before `end` that have a label.
spec fn shown_sites(labels: [Label?], end: Int) -> [Int] {
  claim every site in result { 0 <= site < end }
  claim every i in 0..result.size, j in 0..i { result[j] < result[i] }

  if end <= 0 { return [] }
  earlier = shown_sites(labels, end - 1)
  if labels.get(end - 1) is some(some(_)) { earlier + [end - 1] } else { earlier }
}

spec fn records_label(written: Written, site: Int, layout: Layout) -> Bool {
  identifies(written.place, written.name, site, layout.scene)
    and layout.labels[site] is some(label)
    and written.text == layout.scene.sites[site].forms[label.form].text
    and written.x == label.rect.left
    and written.y == label.rect.top
    and is_size_of(written.width, written.height, label.rect)
    and written.pointer == label.pointer
    and if layout.scene.sites[site].pin is none {
      written.pinned is none
    } else {
      written.pinned == true
    }
}

spec fn records_hidden(listed: List<NamedPlace>?, scene: Scene) -> Bool {
  entries = listed else return scene.hidden.size == 0
  0 < entries.size == scene.hidden.size and every i in 0..entries.size {
    entries[i].place == scene.hidden[i].place and entries[i].name == scene.hidden[i].name
  }
}

spec fn records_missing(entries: [Missing], scene: Scene, omissions: [Omission]) -> Bool {
  entries.size == omissions.size
    and every i in 0..entries.size { records_omission(entries[i], scene, omissions[i]) }
}

spec fn records_omission(entry: Missing, scene: Scene, omission: Omission) -> Bool {
  identifies(entry.place, entry.name, omission.site, scene)
    and entry.blocked_by.size == omission.blockers.size
    and every i in 0..entry.blocked_by.size {
      records_blocker(entry.blocked_by[i], scene, omission.blockers[i])
    }
}

spec fn records_blocker(blocker: Blocker, scene: Scene, obstacle: Obstacle) -> Bool {
  match obstacle {
    :frame => blocker is :frame
    :area(area) => blocker is :keep_clear(named)
      and named.area == area
      and scene.areas.get(area) is some(found)
      and named.name == found.name
    :marker(site) => blocker is :marker(named) and names_place(named, site, scene)
    :label(site) => blocker is :label(named) and names_place(named, site, scene)
    :pointer(site) => blocker is :pointer(named) and names_place(named, site, scene)
  }
}

spec fn names_place(named: NamedPlace, site: Int, scene: Scene) -> Bool {
  identifies(named.place, named.name, site, scene)
}

spec fn identifies(place: Int, name: Str, site: Int, scene: Scene) -> Bool {
  0 <= site < scene.sites.size
    and place == scene.sites[site].place
    and name == scene.sites[site].forms[0].text
}

// The harm that must never reach a page, in terms of nothing but the numbers that are written.
spec fn is_safe_to_draw(placed: Placed) -> Bool {
  (every label in placed.labels {
    is_in_frame(label, placed) and every marker in placed.markers { is_off_marker(label, marker) }
  })
    and (every i in 0..placed.labels.size, j in 0..i {
      are_separate(placed.labels[i], placed.labels[j])
    })
}

spec fn is_in_frame(label: Written, placed: Placed) -> Bool {
  0 <= label.x
    and label.x + label.width <= placed.width
    and 0 <= label.y
    and label.y + label.height <= placed.height
}

spec fn is_off_marker(label: Written, marker: Marker) -> Bool {
  label.x + label.width <= marker.x - marker.radius
    or marker.x + marker.radius <= label.x
    or label.y + label.height <= marker.y - marker.radius
    or marker.y + marker.radius <= label.y
}

spec fn are_separate(a: Written, b: Written) -> Bool {
  (a.x + a.width <= b.x or b.x + b.width <= a.x or a.y + a.height <= b.y or b.y + b.height <= a.y)
    and if a.pointer is some(line) and b.pointer is some(other) { not share_a_point(line, other) }
}

proof fn label_is_in_the_open(placed: Placed, layout: Layout, written: Written, site: Int) {
  require is_size_of(placed.width, placed.height, layout.scene.frame)
  require records_markers(placed.markers, layout.scene), records_label(written, site, layout)
  claim is_in_frame(written, placed)
  claim every marker in placed.markers { is_off_marker(written, marker) }

  if layout.labels[site] is some(label) {
    // A rectangle is in the frame if two opposite corners are.
    prove has_pixel(label.rect, label.rect.left, label.rect.top)
      and has_pixel(label.rect, label.rect.right - 1, label.rect.bottom - 1)
  }
}

// Numbers that record a layout are safe to draw, since the layout keeps the rules.
proof fn record_is_safe(placed: Placed, layout: Layout) {
  require is_size_of(placed.width, placed.height, layout.scene.frame)
  require records_markers(placed.markers, layout.scene), records_labels(placed.labels, layout)
  claim is_safe_to_draw(placed)

  shown = shown_sites(layout.labels, layout.labels.size)
  prove every i in 0..placed.labels.size {
    label = placed.labels[i]
    is_in_frame(label, placed) and every marker in placed.markers { is_off_marker(label, marker) }
  } by {
    label_is_in_the_open(placed, layout, placed.labels[i], shown[i])
  }
}
