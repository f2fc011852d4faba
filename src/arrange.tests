// Where a label and its line may lie. Each of the other rules has a file of its own, named
// arrange_*.tests, and the lists of blockers have blockers.tests.
import ./geometry { Point, Rect }
import ./outcomes { labels_except, shown }
import ./samples { cornered, crowded, essential, knotted, odd, overruled, scene_of, town }
import ./slow_model { is_doubtful, is_over_a_marker, room_for }

test "a map may have no places" { expect shown(scene_of(1, 1, [])) == [] }

fn pixels_of(rect: Rect, margin: Int) -> List<(Int, Int)> {
  var pixels = List<(Int, Int)>()
  for y in rect.top - margin..rect.bottom + margin {
    for x in rect.left - margin..rect.right + margin { pixels.push((x, y)) }
  }

  pixels
}

test "painted pixel by pixel, labels land on empty map and keep their gap" (seed: u64) {
  scene = crowded(seed)
  :placed(layout, _) = arrange(scene) else return
  var taken = Set<(Int, Int)>()
  for area in scene.areas { taken.extend(pixels_of(area.rect, 0)) }
  for site in scene.sites { taken.extend(pixels_of(site.marker, scene.gap)) }

  for entry in layout.labels {
    label = entry else continue
    for (x, y) in pixels_of(label.rect, 0) {
      expect 0 <= x < scene.frame.right and 0 <= y < scene.frame.bottom and not taken.has((x, y))
    }

    taken.extend(pixels_of(label.rect, scene.gap))
  }
}

fn is_in_or_on(point: Point, rect: Rect) -> Bool {
  rect.left <= point.x <= rect.right and rect.top <= point.y <= rect.bottom
}

test "a label is beside its own marker, or joined to it" (seed: u64) {
  scene = crowded(seed)
  :placed(layout, _) = arrange(scene) else return
  for index, site in scene.sites {
    label = layout.labels[index] else continue
    match label.pointer {
      none => expect label.rect.grown(scene.gap + 1).overlaps(site.marker)
      some(line) => {
        expect is_in_or_on(line.from, site.marker) and is_in_or_on(line.from, scene.frame)
        expect is_in_or_on(line.to, label.rect) and not line.touches(label.rect.grown(-1))
      }
    }
  }
}

test "a line may leave the area that its place is in, but not cross another" {
  expect shown(scene_of(60, 10, [town(2, 5)], [Rect.at(0, 0, 11, 10)])) == [true]
  expect shown(scene_of(60, 10, [town(2, 5)], [Rect.at(10, 0, 1, 10)])) == [false]
}

test "only an essential name's line may pass over another marker" {
  expect shown(scene_of(54, 10, [town(2, 5, 9), town(8, 5)])) == [false, true]
  expect shown(scene_of(54, 10, [essential(town(2, 5)), town(8, 5)])) == [true, false]
}

fn expect_no_needless_line_over_a_dot(scene: Scene) {
  :placed(layout, _) = arrange(scene) else return
  for index, site in scene.sites {
    own = layout.labels[index] else continue
    if site.pin is not none or not is_over_a_marker(own.pointer, site, scene) { continue }

    others = labels_except(own, layout)
    as_clear = room_for(site, scene, others)
      .filter(label => is_doubtful(own, site, scene) or not is_doubtful(label, site, scene))
    expect as_clear.first_where(label => not is_over_a_marker(label.pointer, site, scene)) is none
  }
}

test "a line passes over another dot only if no free room that's as clear avoids it" (seed: u64) {
  set_time_limit(120s)
  for scene in [crowded(seed), knotted(seed), odd(seed), overruled(seed)] {
    expect_no_needless_line_over_a_dot(scene)
  }

  for index in 0..10 {
    expect_no_needless_line_over_a_dot(cornered(seed *% 10 +% u64(index)))
  }
}
