// Arranges one width: the search proposes, and the layout's check decides.
import ./layout { Layout }
import ./obstacles { Obstacle }
import ./room
import ./scene { Scene }
import ./search { Search }

// A name that isn't on the map. Its blockers alone leave it no room.
pub type Omission { pub readonly site: Size, pub readonly blockers: List<Obstacle> }
  claim @blockers.size > 0

// A failed width has no layout. It lists the pins that have no room, or else the essential names.
pub type Outcome = placed(Layout, List<Omission>) | failed(Scene, List<Omission>)

pub fn Outcome.scene(self) -> read Scene {
  match self {
    :placed(layout, _) => layout.scene
    :failed(scene, _) => scene
  }
}

// A layout keeps its own rules, so this only has to tie it to the scene and the omitted list.
pub spec fn accounts_for(outcome: Outcome, scene: Scene) -> Bool {
  match outcome {
    :placed(layout, omitted) => identical(layout.scene, scene)
      and every site in 0..scene.sites.size {
        (layout.labels[site] is none) == omitted.any(omission => omission.site == site)
      }
    :failed(tried, unplaced) => identical(tried, scene)
      and unplaced.size > 0
      and (every omission in unplaced { omission.site < scene.sites.size })
      and ((every omission in unplaced { scene.sites[omission.site].pin is not none })
        or every omission in unplaced {
          scene.sites[omission.site].is_essential and scene.sites[omission.site].pin is none
        })
  }
}

pub fn arrange(scene: Scene) -> Outcome {
  claim accounts_for(result, scene)

  finished = search.run(scene)
  labels = finished.board.chosen.map(spot => spot?.label)
  var missing = List<Size>()
  for site, label in labels {
    invariant every done in 0..labels.size {
      missing.has(done) == (done < site and labels[done] is none)
    }

    if label is none { missing.push(site) }
  }

  blocked_pins = missing.filter(site => scene.sites[site].is_pinned())
  if not blocked_pins.is_empty() { return :failed(scene, explain(finished, blocked_pins)) }

  unplaced = missing.filter(site => scene.sites[site].is_essential)
  if not unplaced.is_empty() { return :failed(scene, explain(finished, unplaced)) }

  layout = Layout.of(scene, labels) else panic("the search broke a rule of the layout")
  :placed(layout, explain(finished, missing))
}

fn explain(finished: Search, sites: [Size]) -> List<Omission> {
  claim result.size == sites.size and every i in 0..sites.size { result[i].site == sites[i] }

  sites.map(site => Omission { site, blockers: blockers_of(finished, site) })
}

// Other names come first, since they hold the positions that this one could have used. After that,
// whatever rules out more of the positions that were tried comes earlier.
fn blockers_of(finished: Search, site: Size) -> List<Obstacle> {
  claim result.size > 0

  if finished.pin_blockers.get(site) is some(blocker) { return [blocker] }

  var counts = Map<Obstacle, Int>()
  for label in finished.tried(site) { counts.increment(finished.board.blame(site, label)) }

  var blockers = counts.entry_list()
    .sorted_by(entry => (entry.key.is_scenery(), -entry.value))
    .map(entry => entry.key)

  // Those positions are only a sample, and something else may hold the room between them.
  room.complete_blockers(finished.board, site, edit blockers)
  blockers.sorted_by(blocker => blocker.is_scenery())
}
