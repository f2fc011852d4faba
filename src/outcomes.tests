// Ways for the tests to arrange a scene and read the outcome.
import ./arrange { Omission, arrange }
import ./layout { Label, Layout }
import ./scene { Scene }
import ./search

pub fn labels_of(scene: Scene) -> List<Label?> {
  :placed(layout, _) = arrange(scene) else panic("the width failed")
  layout.labels
}

pub fn shown(scene: Scene) -> List<Bool> { labels_of(scene).map(label => label is not none) }

pub fn omissions_of(scene: Scene) -> List<Omission> {
  :placed(_, omitted) = arrange(scene) else panic("the width failed")
  omitted
}

// The names that were omitted, or that a failed width reports.
pub fn missing_from(scene: Scene) -> List<Omission> {
  match arrange(scene) {
    :placed(_, missing) | :failed(_, missing) => missing
  }
}

// A failed width's outcome has no labels, so these come from the search.
pub fn searched_labels(scene: Scene) -> List<Label?> {
  search.run(scene).board.chosen.map(spot => spot?.label)
}

pub fn labels_except(own: Label, layout: Layout) -> List<Label> {
  layout.labels.filter_map(label => label).filter(label => label != own)
}
