// A missing name's blockers are really in its way, and they alone leave it no room.
import ./arrange { Omission, arrange }
import ./geometry { Rect }
import ./outcomes { missing_from, omissions_of, searched_labels }
import ./samples {
  clustered, cornered, crowded, essential, odd, overruled, pinned, quake_at, row, scene_of, town,
  walled_in,
}
import ./scene { Scene, Site }
import ./slow_model { is_below, positions_of, rules_out }

test "an omitted name lists the label, marker or area that took its place" {
  expect omissions_of(scene_of(48, 10, [town(2, 5, 1), town(46, 5, 2)]))
    is [Omission { site: 0, blockers: [:label(1), :frame] }]
  expect omissions_of(scene_of(72, 10, [town(2, 5), town(30, 5)]))
    is [Omission { site: 0, blockers: [:frame, :marker(1)] }]
  expect omissions_of(scene_of(48, 10, [town(2, 5)], [Rect.at(43, 9, 1, 1)]))
    is [Omission { site: 0, blockers: [:frame, :area(0)] }]
}

test "a name with a large marker isn't said to block itself" {
  epicenter = Site { ..town(60, 60), marker: Rect.at(10, 10, 100, 100) }
  expect omissions_of(scene_of(145, 119, [epicenter], [Rect.at(0, 0, 145, 1)]))
    is [Omission { site: 0, blockers: [:frame, :area(0)] }]
}

test "a name with a side is blocked only by what's on that side" {
  sites = [Site { ..town(30, 5), side: :left }]
  expect omissions_of(scene_of(200, 10, sites, [Rect.at(80, 0, 10, 10)]))
    is [Omission { site: 0, blockers: [:frame] }]
}

test "a label that holds the only gap is named, though it's in none of the regular positions" {
  [omission] = omissions_of(walled_in([town(50, 39), town(56, 39)])) else {
    panic("one name should be omitted")
  }

  expect omission.blockers[0] == :label(0)
}

test "a pinned label that holds the only gap is named, though no regular position is there" {
  expect omissions_of(walled_in([pinned(town(50, 39), -27, -12), town(56, 39, 9)]))
    is [Omission { site: 1, blockers: [:label(0), ..] }]
}

fn expect_true_blockers(scene: Scene, missing: [Omission]) {
  finished = search.run(scene)
  labels = finished.board.chosen.map(spot => spot?.label)
  for omission in missing {
    tried = sample(finished, omission.site)
    expect spots.around(scene.sites[omission.site], scene.gap).all(spot => tried.has(spot.label))
    blockers = omission.blockers
    own: List<Obstacle> = [:marker(omission.site), :label(omission.site), :pointer(omission.site)]
    expect not blockers.any(blocker => own.has(blocker))

    site = scene.sites[omission.site]
    positions = tried + positions_of(site, scene)
    for blocker in blockers {
      expect positions.any(label => rules_out(blocker, label, site, scene, labels))
      expect not (blocker is :label(other) | :pointer(other) and is_below(scene.sites[other], site))
    }

    expect blockers.map(blocker => blocker.is_scenery()).is_sorted()
    expect tried.all(
      label => blockers.any(blocker => rules_out(blocker, label, site, scene, labels))
    )
  }
}

test "every blocker is in a name's way, and together they leave it nowhere to go" (seed: u64) {
  set_time_limit(120s)
  scene = each(crowded(seed), clustered(seed))
  :placed(_, omitted) = arrange(scene) else return
  expect_true_blockers(scene, omitted)
}

type WideGap = Int where 0 <= it <= 40

test "blockers are true however far a name has to keep from its point" (seed: u64, gap: WideGap) {
  scene = Scene { ..crowded(seed), gap }
  expect_true_blockers(scene, missing_from(scene))
}

test "on a failed width too, every blocker is in a name's way" {
  crowd = row(u64(each(0..10)))
  too_many = Scene { ..crowd, sites: (crowd.sites + crowd.sites + crowd.sites).map(essential) }
  :failed(_, unplaced) = arrange(too_many) else panic("the row can't hold them all")
  expect_true_blockers(too_many, unplaced)
}

test "with overrides, a missing name has true blockers" (seed: u64) {
  set_time_limit(120s)
  scene = overruled(seed)
  expect_true_blockers(scene, missing_from(scene))
}

fn expect_enough_blockers(scene: Scene) {
  labels = searched_labels(scene)
  for omission in missing_from(scene) {
    site = scene.sites[omission.site]
    var left = positions_of(site, scene)
    for blocker in omission.blockers {
      if blocker is :label(other) | :pointer(other) and is_below(scene.sites[other], site) {
        continue
      }

      left.retain(label => not rules_out(blocker, label, site, scene, labels))
    }

    expect left.first_items(1) == []
  }
}

test "a name's blockers alone leave it no room, even without the lesser names" (seed: u64) {
  set_time_limit(120s)
  for scene in [crowded(seed), odd(seed), overruled(seed)] { expect_enough_blockers(scene) }
  for index in 0..5 { expect_enough_blockers(cornered(seed *% 5 +% u64(index))) }
}

test "the blockers on the earthquake map are enough" {
  expect_enough_blockers(quake_at(each(280, 300)))
}
