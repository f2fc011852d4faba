// Forms, sides and pins are obeyed, and any result can be pinned.
import ./arrange { Omission, arrange }
import ./geometry { Rect }
import ./layout { Label, Layout }
import ./map_file
import ./outcomes { labels_of, omissions_of }
import ./samples {
  carelessly_overruled, clustered, crowded, essential, odd, overruled, pinned, quake_at, scene_of,
  solvable, town, with_short_form,
}
import ./scene { Scene, Site }
import ./slow_model { pinned_label, pins_in_turn, pins_without_room, rules_out }

test "a name with a form is shown in that form, or not at all" {
  site = with_short_form(town(2, 5), 20)
  expect labels_of(scene_of(99, 10, [Site { ..site, only_form: 1 }]))[0]?.form == 1
  expect omissions_of(scene_of(43, 10, [Site { ..site, only_form: 0 }]))
    is [Omission { site: 0, blockers: [:frame] }]
}

test "a name with a side goes to the middle of that side" {
  (side, left, top) =
    each((map_file.Side.left, 6, 45), (:right, 54, 45), (:above, 30, 36), (:below, 30, 54))
  scene = Scene { ..scene_of(100, 100, [Site { ..town(50, 50), side }]), gap: 2 }
  expect labels_of(scene)[0] == Label { form: 0, rect: Rect.at(left, top, 40, 10), pointer: none }
}

test "of two pins in one spot, an essential one stays, a higher priority, and then the first listed" {
  (first, second, refused) = each(
    (town(2, 5, 9), essential(town(46, 5, -9)), 0),
    (town(2, 5, 1), town(46, 5, 2), 0),
    (town(2, 5), town(46, 5), 1),
  )
  :failed(_, unplaced) = arrange(scene_of(48, 10, [pinned(first, 2, -5), pinned(second, -42, -5)]))
    else panic("both pins were kept")
  expect unplaced is [omission]
    and omission.site == refused
    and omission.blockers == [:label(1 - refused)]
}

test "a pin doesn't move aside even for an essential name" {
  expect arrange(scene_of(99, 10, [essential(town(2, 5)), pinned(town(46, 5), -42, -5)]))
    is :failed(_, [Omission { site: 0, blockers: [:label(1), ..] }])
}

fn expect_pins_kept_or_reported(scene: Scene) {
  pins = scene.sites.map(site => pinned_label(site, scene.gap))
  refused = pins_without_room(scene)
  match arrange(scene) {
    :placed(layout, _) => {
      expect refused == []
      for site in pins_in_turn(scene) { expect layout.labels[site] == pins[site] }
    }
    :failed(_, unplaced) if refused.is_empty() => {
      expect unplaced.all(omission => pins[omission.site] is none)
    }
    :failed(_, unplaced) => {
      expect unplaced.map(omission => omission.site) == refused
      var kept: List<Label?> = List.filled(pins.size, none)
      for site in pins_in_turn(scene) {
        label = pins[site] else panic("the site is pinned")
        match unplaced.first_where(omission => omission.site == site) {
          some(omission) => expect omission.blockers.all(
            blocker => rules_out(blocker, label, scene.sites[site], scene, kept)
          )
          none => kept[site] = label
        }
      }
    }
  }
}

test "pins are kept to the pixel, or just those without room are reported, with true blockers" (
  seed: u64,
) {
  set_time_limit(120s)
  expect_pins_kept_or_reported(overruled(seed))
  for index in 0..10 {
    expect_pins_kept_or_reported(carelessly_overruled(seed *% 10 +% u64(index)))
  }
}

// The same map, with the chosen sites' labels pinned where they are, in the forms shown.
fn with_labels_pinned(layout: Layout, is_chosen: fn(Size) -> Bool) -> Scene {
  var scene = copy layout.scene
  for index, entry in layout.labels {
    label = entry else continue
    if not is_chosen(index) { continue }
    center = scene.sites[index].center()
    site = Site { ..scene.sites[index], only_form: label.form, side: none }
    scene.sites[index] = pinned(site, label.rect.left - center.x, label.rect.top - center.y)
  }

  scene
}

test "a packed map still holds its essential names when half are pinned where they were" {
  :placed(layout, _) = arrange(solvable(u64(each(0..20)), 200, 100)) else panic("the width failed")
  expect arrange(with_labels_pinned(layout, site => site % 2 == 0)) is :placed(_, [])
}

fn expect_result_can_be_pinned(scene: Scene, chosen_bits: u64) {
  :placed(layout, _) = arrange(scene) else return
  expect labels_of(with_labels_pinned(layout, _ => true)) == layout.labels

  // An essential name that's left unpinned may still fail the width, but no pin may.
  partly = with_labels_pinned(layout, site => (chosen_bits >> site) & 1 == 1)
  if arrange(partly) is :failed(_, unplaced) {
    expect unplaced.all(omission => partly.sites[omission.site].pin is none)
  }
}

test "any of a result's labels can be pinned where they are, and keep their lines" (
  seed: u64,
  chosen_bits: u64,
) {
  set_time_limit(120s)
  for scene in [crowded(seed), clustered(seed), odd(seed), overruled(seed)] {
    expect_result_can_be_pinned(scene, chosen_bits)
  }
}

test "the earthquake map's labels can be pinned where they are" {
  scene = quake_at(each(300, 320, 480, 760))
  expect_result_can_be_pinned(scene, 0x5555_5555_5555)
}
