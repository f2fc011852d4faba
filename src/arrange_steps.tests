// A name takes the best step that has free room: clear before doubtful, and beside its marker, in
// its best form, before on a line.
import ./arrange { arrange }
import ./geometry { Rect }
import ./layout { Label }
import ./outcomes { labels_except, labels_of }
import ./samples {
  clustered, coast, cornered, crowded, essential, odd, overruled, quake_at, scene_of, town,
  with_short_form,
}
import ./scene { Form, Scene, Site }
import ./slow_model { room_for, step_of }

test "a name goes to the right of its marker, or else moves" {
  expect labels_of(scene_of(100, 50, [town(58, 25)]))[0]?.rect == Rect.at(60, 20, 40, 10)
  expect labels_of(scene_of(100, 50, [town(59, 25)]))[0]?.rect == Rect.at(17, 20, 40, 10)
}

test "a name is shortened only when it doesn't fit" {
  site = with_short_form(town(2, 5), 20)
  expect labels_of(scene_of(44, 10, [site]))[0]?.form == 0
  expect labels_of(scene_of(43, 10, [site]))[0]?.form == 1
}

test "a short form beside the marker comes before the full name on a line" {
  sites = [with_short_form(town(2, 5), 5)]
  post = Rect.at(10, 0, 1, 1)
  expect labels_of(scene_of(60, 10, sites, [post]))[0] is some(Label { form: 1, pointer: none, .. })
  expect labels_of(scene_of(60, 10, [town(2, 5)], [post]))[0]?.rect == Rect.at(11, 0, 40, 10)
}

test "the best short form that fits is used, though it's close to another marker" {
  site = with_short_form(with_short_form(town(2, 5, 1), 30), 10)
  expect labels_of(scene_of(40, 10, [site, town(38, 5)]))[0]?.form == 1
}

test "even the last of many short forms comes before the full name on a line" {
  var site = town(2, 5)
  for width in [35, 30, 25, 20, 15, 10, 5] { site = with_short_form(site, width) }
  expect labels_of(scene_of(60, 10, [site], [Rect.at(10, 0, 1, 1)]))[0]
    is some(Label { form: 7, pointer: none, .. })
}

test "a name keeps away from another place's marker if it can" {
  expect labels_of(scene_of(160, 10, [town(50, 5), town(95, 5)]))[0]?.rect.left == 8
}

// The first name is doubtful from 4 to 44, and clear only on the far shore, where one name fits.
fn across_a_bay(others: [Site]) -> Scene {
  var sites: List<Site> = [town(2, 8, 2), town(46, 5, 2)]
  sites.extend(others)
  scene_of(88, 40, sites, [Rect.at(0, 10, 88, 20), Rect.at(40, 30, 48, 10)])
}

test "a name stays doubtful if its clear position is a lesser name's only room" {
  expect labels_of(across_a_bay([])).map(label => label?.rect.top) == [30, 0]
  expect labels_of(across_a_bay([town(70, 35, 1)])).map(label => label?.rect.top) == [0, 0, 30]
}

test "a line settles doubt from 6 pixels on" {
  // This name is too wide to show, but its marker counts.
  unnamed = Site { ..town(2, 5), forms: [Form { text: "Town", width: 99, height: 10 }] }
  sites = [town(2, 1), unnamed]
  expect labels_of(scene_of(50, 10, sites))[0]?.rect.left == 10
  expect labels_of(scene_of(49, 10, sites))[0]?.rect.left == 4
}

test "a marker that overlaps a name's own causes no doubt" {
  expect labels_of(scene_of(50, 10, [town(2, 2, 1), town(2, 5)]))[0]?.rect.left == 4
}

fn expect_no_better_step(scene: Scene) {
  :placed(layout, _) = arrange(scene) else return
  for index, site in scene.sites {
    own = layout.labels[index] else continue
    step = step_of(own, site, scene)
    if step == (1, 0) or site.pin is not none { continue }

    others = labels_except(own, layout)
    room = room_for(site, scene, others)
    expect room.filter(label => step_of(label, site, scene) < step).first_items(1) == []
    expect room.is_empty() or own.rect.is_closer_than(scene.gap + 49, site.marker)
  }
}

test "no name stays at one step while there's free room for a better one" (seed: u64) {
  set_time_limit(120s)
  for scene in [crowded(seed), clustered(seed), odd(seed)] { expect_no_better_step(scene) }
  for index in 0..10 { expect_no_better_step(coast(seed *% 10 +% u64(index))) }
  expect_no_better_step(cornered(seed))
}

test "essential names take the best step that has free room too" (seed: u64) {
  set_time_limit(120s)
  scene = crowded(seed)
  expect_no_better_step(Scene { ..scene, sites: scene.sites.map(essential) })
}

test "no name on the earthquake map has free room for a better step" {
  expect_no_better_step(quake_at(each(300, 480, 760)))
}

test "with overrides, a name takes the best step that obeys" (seed: u64) {
  set_time_limit(120s)
  expect_no_better_step(overruled(seed))
}
