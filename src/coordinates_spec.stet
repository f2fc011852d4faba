// What layout.json has to say.
part of coordinates

pub spec fn reports(text: [u8], outcomes: [Outcome]) -> Bool {
  any document: Document {
    json.means(text, document) and records_all(document, outcomes)
  }
}

spec fn records_all(document: Document, outcomes: [Outcome]) -> Bool {
  document.widths.size == outcomes.size and every i in 0..outcomes.size {
    records(document.widths[i], outcomes[i])
      and if document.widths[i] is :placed(placed) { is_safe_to_draw(placed) }
  }
}

spec fn records(entry: Width, outcome: Outcome) -> Bool {
  match outcome {
    :placed(layout, omitted) => entry is :placed(placed)
      and is_size_of(placed.width, placed.height, layout.scene.frame)
      and records_markers(placed.markers, layout.scene)
      and records_labels(placed.labels, layout)
      and records_missing(placed.omitted, layout.scene, omitted)
    :failed(scene, unplaced) => entry is :failed(failed)
      and is_size_of(failed.width, failed.height, scene.frame)
      and records_missing(failed.unplaced, scene, unplaced)
  }
}

spec fn is_size_of(width: Int, height: Int, rect: Rect) -> Bool {
  width == rect.right - rect.left and height == rect.bottom - rect.top
}

spec fn records_markers(markers: [Marker], scene: Scene) -> Bool {
  markers.size == scene.sites.size and every i in 0..markers.size {
    marker = markers[i]
    square = scene.sites[i].marker
    marker.place == i
      and is_name_of(marker.name, i, scene)
      and marker.x - marker.radius == square.left
      and marker.x + marker.radius == square.right
      and marker.y - marker.radius == square.top
      and marker.y + marker.radius == square.bottom
  }
}

// Each of the layout's labels is there once, in the editor's order, and there's no other.
spec fn records_labels(labels: [Written], layout: Layout) -> Bool {
  (every written in labels { records_label(written, layout) })
    and (every i in 0..labels.size, j in 0..i { labels[j].place < labels[i].place })
    and (every place in 0..layout.labels.size {
      if layout.labels[place] is not none {
        any written in labels { written.place == place }
      }
    })
}

spec fn records_label(written: Written, layout: Layout) -> Bool {
  is_name_of(written.name, written.place, layout.scene)
    and layout.labels[written.place] is some(label)
    and written.text == layout.scene.sites[written.place].forms[label.form].text
    and written.x == label.rect.left
    and written.y == label.rect.top
    and is_size_of(written.width, written.height, label.rect)
    and written.pointer == label.pointer
}

spec fn records_missing(entries: [Missing], scene: Scene, omissions: [Omission]) -> Bool {
  entries.size == omissions.size
    and every i in 0..entries.size { records_omission(entries[i], scene, omissions[i]) }
}

spec fn records_omission(entry: Missing, scene: Scene, omission: Omission) -> Bool {
  entry.place == omission.site
    and is_name_of(entry.name, entry.place, scene)
    and entry.blocked_by.size == omission.blockers.size
    and every i in 0..entry.blocked_by.size {
      records_blocker(entry.blocked_by[i], scene, omission.blockers[i])
    }
}

spec fn records_blocker(blocker: Blocker, scene: Scene, obstacle: Obstacle) -> Bool {
  match obstacle {
    :frame => blocker is :frame
    :area(area) => blocker is :keep_clear(named)
      and named.area == area
      and scene.areas.get(area) is some(found)
      and named.name == found.name
    :marker(site) => blocker is :marker(named) and names_place(named, site, scene)
    :label(site) => blocker is :label(named) and names_place(named, site, scene)
    :pointer(site) => blocker is :pointer(named) and names_place(named, site, scene)
  }
}

spec fn names_place(named: NamedPlace, place: Int, scene: Scene) -> Bool {
  named.place == place and is_name_of(named.name, place, scene)
}

spec fn is_name_of(name: Str, place: Int, scene: Scene) -> Bool {
  0 <= place < scene.sites.size and name == scene.sites[place].forms[0].text
}

// The harm that must never reach a page, in terms of nothing but the numbers that are written.
spec fn is_safe_to_draw(placed: Placed) -> Bool {
  (every label in placed.labels {
    is_in_frame(label, placed) and every marker in placed.markers { is_off_marker(label, marker) }
  })
    and (every i in 0..placed.labels.size, j in 0..i {
      are_separate(placed.labels[i], placed.labels[j])
    })
}

spec fn is_in_frame(label: Written, placed: Placed) -> Bool {
  0 <= label.x
    and label.x + label.width <= placed.width
    and 0 <= label.y
    and label.y + label.height <= placed.height
}

spec fn is_off_marker(label: Written, marker: Marker) -> Bool {
  label.x + label.width <= marker.x - marker.radius
    or marker.x + marker.radius <= label.x
    or label.y + label.height <= marker.y - marker.radius
    or marker.y + marker.radius <= label.y
}

spec fn are_separate(a: Written, b: Written) -> Bool {
  (a.x + a.width <= b.x or b.x + b.width <= a.x or a.y + a.height <= b.y or b.y + b.height <= a.y)
    and if a.pointer is some(line) and b.pointer is some(other) { not share_a_point(line, other) }
}

proof fn label_is_in_the_open(placed: Placed, layout: Layout, written: Written) {
  require is_size_of(placed.width, placed.height, layout.scene.frame)
  require records_markers(placed.markers, layout.scene), records_label(written, layout)
  claim is_in_frame(written, placed)
  claim every marker in placed.markers { is_off_marker(written, marker) }

  if layout.labels[written.place] is some(label) {
    // A rectangle is in the frame if two opposite corners are.
    prove has_pixel(label.rect, label.rect.left, label.rect.top)
      and has_pixel(label.rect, label.rect.right - 1, label.rect.bottom - 1)
  }
}

// Numbers that record a layout are safe to draw, since the layout keeps the rules.
proof fn record_is_safe(placed: Placed, layout: Layout) {
  require is_size_of(placed.width, placed.height, layout.scene.frame)
  require records_markers(placed.markers, layout.scene), records_labels(placed.labels, layout)
  claim is_safe_to_draw(placed)

  prove every label in placed.labels {
    is_in_frame(label, placed) and every marker in placed.markers { is_off_marker(label, marker) }
  } by {
    label_is_in_the_open(placed, layout, label)
  }
}
