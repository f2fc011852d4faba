// Arranges one width: the search proposes, and the layout's check decides.
import ./layout { Layout }
import ./scene { Scene }
import ./search

pub type Outcome = placed(Layout) | failed

pub fn arrange(scene: Scene) -> Outcome {
  claim if result is :placed(layout) { identical(layout.scene, scene) }

  labels = search.run(scene).chosen.map(spot => spot?.label)
  for index, site in scene.sites {
    if site.is_essential and labels[index] is none { return :failed }
  }

  :placed(Layout.of(scene, labels) else panic("the search broke a rule of the layout"))
}
