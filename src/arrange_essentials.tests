// An essential name is placed or else fails the width, and goes far away only if it has to.
import ./arrange { Omission, arrange }
import ./geometry { Rect }
import ./layout { Label }
import ./outcomes { labels_of, shown }
import ./samples { cornered, crowded, essential, knotted, odd, overruled, scene_of, solvable, town }
import ./scene { Form, Scene, Site }
import ./slow_model { is_far, room_for }

test "a width fails if it can't hold every essential place" {
  expect arrange(scene_of(43, 10, [essential(town(2, 5))]))
    is :failed(_, [Omission { site: 0, blockers: [:frame] }])
  expect arrange(scene_of(48, 10, [essential(town(2, 5)), essential(town(46, 5))]))
    is :failed(_, [Omission { site: 1, blockers: [:label(0), :frame] }])
}

test "a long row of essential names all shift to make room for the last" {
  sites = List.filled_by(12, index => essential(town(42 + 44 * index, 5)))
  expect labels_of(scene_of(44 * 12, 10, sites)).map(label => label?.rect.left)
    == List.filled_by(12, index => some(44 * index))
}

test "a packed map that's known to hold its essential names doesn't fail" {
  expect arrange(solvable(u64(each(0..20)), 200, 100)) is :placed(_, [])
}

test "an essential name finds a far gap that it fills exactly, and a lesser one doesn't" {
  walls = [
    Rect.at(0, 0, 201, 100),
    Rect.at(0, 0, 300, 63),
    Rect.at(241, 0, 59, 100),
    Rect.at(201, 73, 40, 27),
  ]
  expect labels_of(scene_of(300, 100, [essential(town(10, 10))], walls))[0]?.rect
    == Rect.at(201, 63, 40, 10)
  expect shown(scene_of(300, 100, [town(10, 10)], walls)) == [false]
}

test "an essential name looks right across a large map for its gap" {
  scene = scene_of(5000, 100, [essential(town(10, 10))], [Rect.at(0, 0, 4960, 100)])
  expect labels_of(scene)[0]?.rect.left == 4960
}

test "an essential name gives up its spot to one that has no other, however far away" {
  walls = [Rect.at(0, 0, 150, 30), Rect.at(0, 10, 300, 10), Rect.at(190, 0, 110, 30)]
  narrow = Site { ..essential(town(148, 8)), forms: [Form { text: "Inn", width: 30, height: 10 }] }
  scene = scene_of(300, 30, [narrow, essential(town(10, 5))], walls + [Rect.at(180, 20, 10, 10)])
  expect labels_of(scene).map(label => label?.rect.top) == [20, 0]
}

test "an essential name goes far out on its side, though there's room on the other" {
  sites = [Site { ..essential(town(900, 5)), side: :left }]
  expect labels_of(scene_of(1000, 10, sites, [Rect.at(40, 0, 860, 10)]))[0]?.rect.left == 0
  expect arrange(scene_of(1000, 10, sites, [Rect.at(39, 0, 861, 10)])) is :failed(_, _)
}

test "an essential name doesn't go beyond 48 pixels to be clear" {
  sites = [essential(town(2, 8)), town(46, 5)]
  expect labels_of(scene_of(48, 68, sites, [Rect.at(0, 10, 48, 48)]))[0]?.rect.top == 58
  expect labels_of(scene_of(48, 69, sites, [Rect.at(0, 10, 48, 49)]))[0]?.rect.top == 0
}

fn expect_no_needlessly_far_name(scene: Scene) {
  :placed(layout, _) = arrange(scene) else return
  for index, site in scene.sites {
    own = layout.labels[index] else continue
    if site.pin is not none or not is_far(own, site, scene.gap) { continue }

    var kept = List<Label>()
    for other, entry in layout.labels {
      holds_its_room = scene.sites[other].is_essential or scene.sites[other].pin is not none
      if other != index and holds_its_room and entry is some(label) { kept.push(label) }
    }

    expect room_for(site, scene, kept).first_items(1) == []
  }
}

test "an essential name is far only if essential or pinned names hold all its room nearby" (
  seed: u64,
) {
  set_time_limit(120s)
  for scene in [crowded(seed), knotted(seed), odd(seed), overruled(seed)] {
    expect_no_needlessly_far_name(scene)
  }

  for index in 0..30 {
    expect_no_needlessly_far_name(cornered(seed *% 30 +% u64(index)))
  }
}

test "a far essential name takes room that opens only after lesser names are placed" {
  for seed in [904, 4338, 5577, 7535, 13760, 13930, 12738] {
    expect_no_needlessly_far_name(knotted(u64(seed)))
  }
}
