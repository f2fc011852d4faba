import ./geometry { Point, Rect }
import ./layout { Label }
import ./map_file
import ./outcomes { labels_except, labels_of, omissions_of, shown }
import ./samples {
  carelessly_overruled, clustered, cornered, crowded, essential, knotted, odd, overruled, pinned,
  quake_at, scene_of, solvable, town, with_short_form,
}
import ./scene { Form, Site }
import ./slow_model {
  is_doubtful, is_far, is_over_a_marker, pinned_label, pins_in_turn, pins_without_room, room_for,
  rules_out,
}

test "a line may leave the area that its place is in, but not cross another" {
  expect shown(scene_of(60, 10, [town(2, 5)], [Rect.at(0, 0, 11, 10)])) == [true]
  expect shown(scene_of(60, 10, [town(2, 5)], [Rect.at(10, 0, 1, 10)])) == [false]
}

test "only an essential name's line may pass over another marker" {
  expect shown(scene_of(54, 10, [town(2, 5, 9), town(8, 5)])) == [false, true]
  expect shown(scene_of(54, 10, [essential(town(2, 5)), town(8, 5)])) == [true, false]
}

test "an essential name doesn't go beyond 48 pixels to be clear" {
  sites = [essential(town(2, 8)), town(46, 5)]
  expect labels_of(scene_of(48, 68, sites, [Rect.at(0, 10, 48, 48)]))[0]?.rect.top == 58
  expect labels_of(scene_of(48, 69, sites, [Rect.at(0, 10, 48, 49)]))[0]?.rect.top == 0
}

test "a width fails if it can't hold every essential place" {
  expect arrange(scene_of(43, 10, [essential(town(2, 5))]))
    is :failed(_, [Omission { site: 0, blockers: [:frame] }])
  expect arrange(scene_of(48, 10, [essential(town(2, 5)), essential(town(46, 5))]))
    is :failed(_, [Omission { site: 1, blockers: [:label(0), :frame] }])
}

test "an essential name finds a far gap that it fills exactly, and a lesser one doesn't" {
  walls = [
    Rect.at(0, 0, 201, 100),
    Rect.at(0, 0, 300, 63),
    Rect.at(241, 0, 59, 100),
    Rect.at(201, 73, 40, 27),
  ]
  expect labels_of(scene_of(300, 100, [essential(town(10, 10))], walls))[0]?.rect
    == Rect.at(201, 63, 40, 10)
  expect shown(scene_of(300, 100, [town(10, 10)], walls)) == [false]
}

test "an essential name looks right across a large map for its gap" {
  scene = scene_of(5000, 100, [essential(town(10, 10))], [Rect.at(0, 0, 4960, 100)])
  expect labels_of(scene)[0]?.rect.left == 4960
}

test "an essential name gives up its spot to one that has no other, however far away" {
  walls = [Rect.at(0, 0, 150, 30), Rect.at(0, 10, 300, 10), Rect.at(190, 0, 110, 30)]
  narrow = Site { ..essential(town(148, 8)), forms: [Form { text: "Inn", width: 30, height: 10 }] }
  scene = scene_of(300, 30, [narrow, essential(town(10, 5))], walls + [Rect.at(180, 20, 10, 10)])
  expect labels_of(scene).map(label => label?.rect.top) == [20, 0]
}

test "a long row of essential names all shift to make room for the last" {
  sites = List.filled_by(12, index => essential(town(42 + 44 * index, 5)))
  expect labels_of(scene_of(44 * 12, 10, sites)).map(label => label?.rect.left)
    == List.filled_by(12, index => some(44 * index))
}

test "a packed map that's known to hold its essential names doesn't fail" {
  expect arrange(solvable(u64(each(0..20)), 200, 100)) is :placed(_, [])
}

test "a map may have no places" { expect shown(scene_of(1, 1, [])) == [] }

fn pixels_of(rect: Rect, margin: Int) -> List<(Int, Int)> {
  var pixels = List<(Int, Int)>()
  for y in rect.top - margin..rect.bottom + margin {
    for x in rect.left - margin..rect.right + margin { pixels.push((x, y)) }
  }

  pixels
}

test "painted pixel by pixel, labels land on empty map and keep their gap" (seed: u64) {
  scene = crowded(seed)
  :placed(layout, _) = arrange(scene) else return
  var taken = Set<(Int, Int)>()
  for area in scene.areas { taken.extend(pixels_of(area.rect, 0)) }
  for site in scene.sites { taken.extend(pixels_of(site.marker, scene.gap)) }

  for entry in layout.labels {
    label = entry else continue
    for (x, y) in pixels_of(label.rect, 0) {
      expect 0 <= x < scene.frame.right and 0 <= y < scene.frame.bottom and not taken.has((x, y))
    }

    taken.extend(pixels_of(label.rect, scene.gap))
  }
}

fn is_in_or_on(point: Point, rect: Rect) -> Bool {
  rect.left <= point.x <= rect.right and rect.top <= point.y <= rect.bottom
}

test "a label is beside its own marker, or joined to it" (seed: u64) {
  scene = crowded(seed)
  :placed(layout, _) = arrange(scene) else return
  for index, site in scene.sites {
    label = layout.labels[index] else continue
    match label.pointer {
      none => expect label.rect.grown(scene.gap + 1).overlaps(site.marker)
      some(line) => {
        expect is_in_or_on(line.from, site.marker) and is_in_or_on(line.from, scene.frame)
        expect is_in_or_on(line.to, label.rect) and not line.touches(label.rect.grown(-1))
      }
    }
  }
}

fn expect_no_needless_line_over_a_dot(scene: Scene) {
  :placed(layout, _) = arrange(scene) else return
  for index, site in scene.sites {
    own = layout.labels[index] else continue
    if site.pin is not none or not is_over_a_marker(own.pointer, site, scene) { continue }

    others = labels_except(own, layout)
    as_clear = room_for(site, scene, others)
      .filter(label => is_doubtful(own, site, scene) or not is_doubtful(label, site, scene))
    expect as_clear.first_where(label => not is_over_a_marker(label.pointer, site, scene)) is none
  }
}

test "a line passes over another dot only if no free room that's as clear avoids it" (seed: u64) {
  set_time_limit(120s)
  for scene in [crowded(seed), knotted(seed), odd(seed), overruled(seed)] {
    expect_no_needless_line_over_a_dot(scene)
  }

  for index in 0..10 {
    expect_no_needless_line_over_a_dot(cornered(seed *% 10 +% u64(index)))
  }
}

fn expect_no_needlessly_far_name(scene: Scene) {
  :placed(layout, _) = arrange(scene) else return
  for index, site in scene.sites {
    own = layout.labels[index] else continue
    if site.pin is not none or not is_far(own, site, scene.gap) { continue }

    var kept = List<Label>()
    for other, entry in layout.labels {
      holds_its_room = scene.sites[other].is_essential or scene.sites[other].pin is not none
      if other != index and holds_its_room and entry is some(label) { kept.push(label) }
    }

    expect room_for(site, scene, kept).first_items(1) == []
  }
}

test "an essential name is far only if essential or pinned names hold all its room nearby" (
  seed: u64,
) {
  set_time_limit(120s)
  for scene in [crowded(seed), knotted(seed), odd(seed), overruled(seed)] {
    expect_no_needlessly_far_name(scene)
  }

  for index in 0..30 {
    expect_no_needlessly_far_name(cornered(seed *% 30 +% u64(index)))
  }
}

test "a name with a form is shown in that form, or not at all" {
  site = with_short_form(town(2, 5), 20)
  expect labels_of(scene_of(99, 10, [Site { ..site, only_form: 1 }]))[0]?.form == 1
  expect omissions_of(scene_of(43, 10, [Site { ..site, only_form: 0 }]))
    is [Omission { site: 0, blockers: [:frame] }]
}

test "a name with a side goes to the middle of that side" {
  (side, left, top) =
    each((map_file.Side.left, 6, 45), (:right, 54, 45), (:above, 30, 36), (:below, 30, 54))
  scene = Scene { ..scene_of(100, 100, [Site { ..town(50, 50), side }]), gap: 2 }
  expect labels_of(scene)[0] == Label { form: 0, rect: Rect.at(left, top, 40, 10), pointer: none }
}

test "an essential name goes far out on its side, though there's room on the other" {
  sites = [Site { ..essential(town(900, 5)), side: :left }]
  expect labels_of(scene_of(1000, 10, sites, [Rect.at(40, 0, 860, 10)]))[0]?.rect.left == 0
  expect arrange(scene_of(1000, 10, sites, [Rect.at(39, 0, 861, 10)])) is :failed(_, _)
}

test "of two pins in one spot, an essential one stays, a higher priority, and then the first listed" {
  (first, second, refused) = each(
    (town(2, 5, 9), essential(town(46, 5, -9)), 0),
    (town(2, 5, 1), town(46, 5, 2), 0),
    (town(2, 5), town(46, 5), 1),
  )
  :failed(_, unplaced) = arrange(scene_of(48, 10, [pinned(first, 2, -5), pinned(second, -42, -5)]))
    else panic("both pins were kept")
  expect unplaced is [omission]
    and omission.site == refused
    and omission.blockers == [:label(1 - refused)]
}

test "a pin doesn't move aside even for an essential name" {
  expect arrange(scene_of(99, 10, [essential(town(2, 5)), pinned(town(46, 5), -42, -5)]))
    is :failed(_, [Omission { site: 0, blockers: [:label(1), ..] }])
}

fn expect_pins_kept_or_reported(scene: Scene) {
  pins = scene.sites.map(site => pinned_label(site, scene.gap))
  refused = pins_without_room(scene)
  match arrange(scene) {
    :placed(layout, _) => {
      expect refused == []
      for site in pins_in_turn(scene) { expect layout.labels[site] == pins[site] }
    }
    :failed(_, unplaced) if refused.is_empty() => {
      expect unplaced.all(omission => pins[omission.site] is none)
    }
    :failed(_, unplaced) => {
      expect unplaced.map(omission => omission.site) == refused
      var kept: List<Label?> = List.filled(pins.size, none)
      for site in pins_in_turn(scene) {
        label = pins[site] else panic("the site is pinned")
        match unplaced.first_where(omission => omission.site == site) {
          some(omission) => expect omission.blockers.all(
            blocker => rules_out(blocker, label, scene.sites[site], scene, kept)
          )
          none => kept[site] = label
        }
      }
    }
  }
}

test "pins are kept to the pixel, or just those without room are reported, with true blockers" (
  seed: u64,
) {
  set_time_limit(120s)
  expect_pins_kept_or_reported(overruled(seed))
  for index in 0..10 {
    expect_pins_kept_or_reported(carelessly_overruled(seed *% 10 +% u64(index)))
  }
}

test "a packed map still holds its essential names when half are pinned where they were" {
  :placed(layout, _) = arrange(solvable(u64(each(0..20)), 200, 100)) else panic("the width failed")
  expect arrange(with_labels_pinned(layout, site => site % 2 == 0)) is :placed(_, [])
}

// The same map, with the chosen sites' labels pinned where they are, in the forms shown.
fn with_labels_pinned(layout: Layout, is_chosen: fn(Size) -> Bool) -> Scene {
  var scene = copy layout.scene
  for index, entry in layout.labels {
    label = entry else continue
    if not is_chosen(index) { continue }
    center = scene.sites[index].center()
    site = Site { ..scene.sites[index], only_form: label.form, side: none }
    scene.sites[index] = pinned(site, label.rect.left - center.x, label.rect.top - center.y)
  }

  scene
}

fn expect_result_can_be_pinned(scene: Scene, chosen_bits: u64) {
  :placed(layout, _) = arrange(scene) else return
  expect labels_of(with_labels_pinned(layout, _ => true)) == layout.labels

  // An essential name that's left unpinned may still fail the width, but no pin may.
  partly = with_labels_pinned(layout, site => (chosen_bits >> site) & 1 == 1)
  if arrange(partly) is :failed(_, unplaced) {
    expect unplaced.all(omission => partly.sites[omission.site].pin is none)
  }
}

test "any of a result's labels can be pinned where they are, and keep their lines" (
  seed: u64,
  chosen_bits: u64,
) {
  set_time_limit(120s)
  for scene in [crowded(seed), clustered(seed), odd(seed), overruled(seed)] {
    expect_result_can_be_pinned(scene, chosen_bits)
  }
}

test "the earthquake map's labels can be pinned where they are" {
  scene = quake_at(each(300, 320, 480, 760))
  expect_result_can_be_pinned(scene, 0x5555_5555_5555)
}

test "a far essential name takes room that opens only after lesser names are placed" {
  for seed in [904, 4338, 5577, 7535, 13760, 13930, 12738] {
    expect_no_needlessly_far_name(knotted(u64(seed)))
  }
}
