// Less important names never cost a more important one.
import ./arrange { arrange }
import ./blockers
import ./geometry { Rect }
import ./layout { Label }
import ./outcomes { labels_of, shown }
import ./samples {
  clustered, coast, cornered, crowded, essential, knotted, overruled, row, scene_of, town,
  with_short_form,
}
import ./scene { Form, Scene, Site }
import ./search
import ./slow_model { is_below, is_far, rules_out }

test "the only space goes to an essential place, a higher priority, and then the first listed" {
  expect shown(scene_of(48, 10, [town(2, 5, 9), essential(town(46, 5, -9))])) == [false, true]
  expect shown(scene_of(48, 10, [town(2, 5, 1), town(46, 5, 2)])) == [false, true]
  expect shown(scene_of(48, 10, [town(2, 5), town(46, 5)])) == [true, false]
}

test "of two names that can't both be full, the lesser is shortened" (is_first_lesser: Bool) {
  priority = if is_first_lesser { -1 } else { 1 }
  sites = [with_short_form(town(2, 5, priority), 20), with_short_form(town(66, 5), 20)]
  expect labels_of(scene_of(68, 10, sites))[0]?.form == Int(is_first_lesser)
}

// The same map, except that every unpinned name below this priority is too wide to show in any
// form.
fn without_names_below(priority: Int, scene: Scene) -> Scene {
  too_wide = scene.frame.width() + 1
  sites = scene.sites.map(site => {
    if site.is_essential or site.pin is not none or site.priority >= priority { return site }
    Site { ..site, forms: site.forms.map(form => Form { ..form, width: too_wide }) }
  })

  Scene { ..scene, sites }
}

// Whether the other site's label or line keeps this site from that position.
fn is_name_in_the_way(
  other: Size,
  site: Size,
  label: Label,
  scene: Scene,
  labels: [Label?],
) -> Bool {
  rules_out(:label(other), label, scene.sites[site], scene, labels)
    or rules_out(:pointer(other), label, scene.sites[site], scene, labels)
}

// Whether a name that's shown `before` and not `after` gave way to a more important one. That has
// to be newly shown or newly brought near, and hold a position that the lost name could use, or
// else have pushed a more important name into one.
fn has_given_way(lost: Size, scene: Scene, before: [Label?], after: [Label?]) -> Bool {
  var betters = List<Size>()
  for index, site in scene.sites {
    if is_below(scene.sites[lost], site) and after[index] is not none { betters.push(index) }
  }

  var intruders = betters.filter(site => {
    had = before[site] else return true
    own = scene.sites[site]
    is_far(had, own, scene.gap) and after[site] is some(has) and not is_far(has, own, scene.gap)
  })

  loop {
    pushed = betters.first_where(site => {
      not intruders.has(site)
        and before[site] is some(had)
        and intruders.any(other => is_name_in_the_way(other, site, had, scene, after))
    }) else break

    intruders.push(pushed)
  }

  finished = search.run(scene)
  blockers.sample(finished, lost).any(label => {
    finished.board.fixed_obstacle(lost, label) is none
      and intruders.any(site => is_name_in_the_way(site, lost, label, scene, after))
  })
}

fn label_at(left: Int) -> Label? {
  Label { form: 0, rect: Rect.at(left, 0, 40, 10), pointer: none }
}

test "a lost name is excused only by a more important one that came into its way" {
  // The first two share the room from 4 to 44. The third is far from both.
  scene = scene_of(300, 10, [town(2, 5, 1), town(46, 5, 2), town(250, 5, 3)])
  before = [label_at(4), none, none]
  expect has_given_way(0, scene, before, [none, label_at(4), none])
  expect not has_given_way(0, scene, before, [none, none, label_at(252)])

  // A name that only moved into its way is no excuse, unless a newly shown one pushed it there.
  both = [label_at(4), label_at(48), none]
  expect not has_given_way(0, scene, both, [none, label_at(4), label_at(252)])
  neighbors = scene_of(92, 10, [town(2, 5, 1), town(46, 5, 2), town(90, 5, 3)])
  expect has_given_way(0, neighbors, both, [none, label_at(4), label_at(48)])

  equals = scene_of(300, 10, [town(2, 5, 1), town(46, 5, 1), town(250, 5, 3)])
  expect not has_given_way(0, equals, before, [none, label_at(4), label_at(252)])
}

// Each name that's shown without the lesser ones is shown with them too, unless it gave way.
fn expect_lesser_names_cost_nothing(scene: Scene) {
  :placed(layout, _) = arrange(scene) else return
  for priority in Set.of(scene.sites.map(site => site.priority)) {
    before = labels_of(without_names_below(priority, scene))
    for site, label in layout.labels {
      is_lost = label is none and before[site] is not none
      expect not is_lost or has_given_way(site, scene, before, layout.labels)
    }
  }
}

// Only about one city in 600 loses a name at all, so drawn ones would seldom try the excuse. These
// do, or did under an earlier search.
test "where a name is lost, it gave way to a more important one" {
  seeds = [
    1691, 1913, 1945, 2516, 2973, 3037, 4158, 4855, 5156, 5472, 6868, 7547, 8090, 16322, 67937,
  ]
  expect_lesser_names_cost_nothing(clustered(u64(each(seeds))))
}

test "a name may give way to a far essential one, whose room a lesser name opened" {
  expect_lesser_names_cost_nothing(knotted(12738))
}

test "less important names never cost a more important one, in a row" (seed: u64) {
  for index in 0..20 {
    expect_lesser_names_cost_nothing(row(seed *% 20 +% u64(index)))
    expect_lesser_names_cost_nothing(coast(seed *% 20 +% u64(index)))
  }
}

test "less important names never cost a more important one, around a city" (seed: u64) {
  set_time_limit(120s)
  expect_lesser_names_cost_nothing(clustered(seed))
}

test "less important names never cost a more important one, on an odd little map" (seed: u64) {
  expect_lesser_names_cost_nothing(each(crowded(seed), cornered(seed)))
}

test "with overrides, less important names never cost a more important one" (seed: u64) {
  set_time_limit(120s)
  expect_lesser_names_cost_nothing(overruled(seed))
}

fn names_shown(scene: Scene) -> Int {
  :placed(layout, _) = arrange(scene) else return 0
  layout.labels.count(label => label is not none)
}

// The rule above could be met by trying less hard. The floor is 1% below the 1,374 names that these
// maps showed when it was set.
test "crowded maps keep most of their names" {
  set_time_limit(120s)
  expect List.filled_by(100, seed => names_shown(clustered(u64(seed)))).sum() >= 1360
}
