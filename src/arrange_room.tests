// No name is left out while it has room that's free, or that only lesser names hold.
import ./arrange { arrange }
import ./geometry { Rect }
import ./layout { Label }
import ./outcomes { labels_of, missing_from, searched_labels, shown }
import ./samples {
  clustered, coast, cornered, crowded, essential, odd, overruled, row, scene_of, town, walled_in,
  with_short_form,
}
import ./scene { Scene, Site }
import ./slow_model { is_below, room_anywhere, room_for }

test "a name uses a gap nearby that none of the regular positions fits" {
  expect labels_of(walled_in([town(50, 39)]))[0]
    == Label { form: 0, rect: Rect.at(23, 27, 40, 10), pointer: none }
}

// The first two names leave the room from 42 to 83, where no regular position of the third fits.
fn between_two_names(third: Site, others: [Site] = []) -> Scene {
  var sites: List<Site> = [town(0, 12, 3), town(125, 12, 3), third]
  sites.extend(others)
  scene_of(125, 14, sites)
}

test "a name slides along its marker into the room between two others" {
  expect shown(between_two_names(town(67, 12))) == [true, true, true]
  expect labels_of(between_two_names(with_short_form(town(67, 12), 20)))[2]?.form == 0
}

test "the room between two names doesn't go to a lesser one" {
  expect shown(between_two_names(town(67, 12, 2), [town(62, 12, 1)])) == [true, true, true, false]
}

// The first two names leave the room from 44 to 84, which few regular lines from the bay reach.
fn off_a_shore(in_the_bay: [Site]) -> Scene {
  var sites: List<Site> = [town(2, 5, 3), town(126, 5, 3)]
  sites.extend(in_the_bay)
  scene_of(128, 50, sites, [Rect.at(0, 10, 128, 40)])
}

test "room on a line goes to the first listed of two equals" {
  for x in 10..120 {
    expect shown(off_a_shore([town(50, 30), town(x, 40)])) == [true, true, true, false]
  }
}

test "places on the same pixel fan out" {
  expect shown(scene_of(300, 200, List.filled(7, town(150, 100)))).all(is_shown => is_shown)
}

test "names move along a row to make room for a lesser one" {
  sites = [town(42, 5, 3), town(86, 5, 2), town(130, 5, 1)]
  expect labels_of(scene_of(132, 10, sites)).map(label => label?.rect.left) == [0, 44, 88]
}

test "an important name is shortened if that saves another" {
  sites = [with_short_form(town(2, 5, 9), 20), town(66, 5)]
  expect labels_of(scene_of(68, 10, sites)).map(label => label?.form) == [1, 0]
}

fn labels_not_below(site: Site, scene: Scene, labels: [Label?]) -> List<Label> {
  var kept = List<Label>()
  for index, other in scene.sites {
    if not is_below(other, site) and labels[index] is some(label) { kept.push(label) }
  }

  kept
}

fn expect_no_room_for_missing_names(scene: Scene) {
  labels = searched_labels(scene)
  for omission in missing_from(scene) {
    site = scene.sites[omission.site]
    kept = labels_not_below(site, scene, labels)
    room = if site.is_essential {
      room_anywhere(site, scene, kept)
    } else {
      room_for(site, scene, kept)
    }

    expect room.first_items(1) == []
  }
}

test "no name is omitted while it has room that's free or only lesser names hold" (seed: u64) {
  set_time_limit(120s)
  for scene in [crowded(seed), clustered(seed), row(seed), odd(seed)] {
    expect_no_room_for_missing_names(scene)
  }

  for index in 0..10 {
    expect_no_room_for_missing_names(coast(seed *% 10 +% u64(index)))
  }
}

test "with overrides, a missing name has no room that obeys" (seed: u64) {
  set_time_limit(120s)
  expect_no_room_for_missing_names(overruled(seed))
}

test "no name is unplaced while it has room that's free or only lesser names hold" (seed: u64) {
  set_time_limit(120s)
  scene = clustered(seed)
  expect_no_room_for_missing_names(Scene { ..scene, sites: scene.sites.map(essential) })
}

test "a width doesn't fail for a name that has room anywhere in the frame" (seed: u64) {
  set_time_limit(120s)
  for index in 0..30 {
    scene = cornered(seed *% 30 +% u64(index))
    if arrange(scene) is :failed(_, _) { expect_no_room_for_missing_names(scene) }
  }
}
