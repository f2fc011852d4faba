// Arranges one width: the search proposes, and the layout's check decides.
import ./blockers
import ./layout { Layout }
import ./obstacles { Obstacle }
import ./scene { Scene }
import ./search { Search }

// A name that isn't on the map. Its blockers alone leave it no room.
pub type Omission { pub readonly site: Size, pub readonly blockers: List<Obstacle> }
  claim @blockers.size > 0

// A failed width has no layout. It lists the pins that have no room, or else the essential names.
pub type Outcome = placed(Layout, List<Omission>) | failed(Scene, List<Omission>)

pub fn Outcome.scene(self) -> read Scene {
  match self {
    :placed(layout, _) => layout.scene
    :failed(scene, _) => scene
  }
}

// A layout keeps its own rules, so this only has to tie it to the scene and the omitted list.
pub spec fn accounts_for(outcome: Outcome, scene: Scene) -> Bool {
  match outcome {
    :placed(layout, omitted) => identical(layout.scene, scene)
      and every site in 0..scene.sites.size {
        (layout.labels[site] is none) == omitted.any(omission => omission.site == site)
      }
    :failed(tried, unplaced) => identical(tried, scene)
      and unplaced.size > 0
      and (every omission in unplaced { omission.site < scene.sites.size })
      and ((every omission in unplaced { scene.sites[omission.site].pin is not none })
        or every omission in unplaced {
          scene.sites[omission.site].is_essential and scene.sites[omission.site].pin is none
        })
  }
}

pub fn arrange(scene: Scene) -> Outcome {
  claim accounts_for(result, scene)

  finished = search.run(scene)
  labels = finished.board.chosen.map(spot => spot?.label)
  var missing = List<Size>()
  for site, label in labels {
    invariant every done in 0..labels.size {
      missing.has(done) == (done < site and labels[done] is none)
    }

    if label is none { missing.push(site) }
  }

  blocked_pins = missing.filter(site => scene.sites[site].is_pinned())
  if not blocked_pins.is_empty() { return :failed(scene, with_blockers(finished, blocked_pins)) }

  unplaced = missing.filter(site => scene.sites[site].is_essential)
  if not unplaced.is_empty() { return :failed(scene, with_blockers(finished, unplaced)) }

  layout = Layout.of(scene, labels) else panic("the search broke a rule of the layout")
  :placed(layout, with_blockers(finished, missing))
}

fn with_blockers(finished: Search, sites: [Size]) -> List<Omission> {
  claim result.size == sites.size and every i in 0..sites.size { result[i].site == sites[i] }

  sites.map(site => Omission { site, blockers: blockers.of(finished, site) })
}
