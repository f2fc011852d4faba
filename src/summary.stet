// What the editor reads in the terminal: how each width went, and what's missing from it.
import ./arrange { Omission, Outcome }
import ./obstacles { Obstacle }
import ./printable
import ./scene { Scene }

// layout.json has all of them.
const blockers_shown = 3

pub fn of(outcome: Outcome) -> Text {
  var lines: List<Text> = [headline(outcome)]
  match outcome {
    :placed(layout, omitted) => for omission in by_priority(layout.scene, omitted) {
      lines.push("  omitted {explain(layout.scene, omission)}")
    }
    :failed(scene, unplaced) => for omission in unplaced {
      lines.push("  no room for {explain(scene, omission)}")
    }
  }

  lines.map(line => printable.for_terminal(line) + "\n").join("")
}

pub fn headline(outcome: Outcome) -> Text {
  result = match outcome {
    :placed(layout, omitted) => {
      total = layout.labels.size
      shortened = layout.labels.count(entry => entry is some(label) and label.form > 0)
      pointed = layout.labels.count(entry => entry is some(label) and label.pointer is not none)
      "{(total - omitted.size).with_commas()} of {total.with_noun("name", "names")} shown, "
        + "{shortened.with_commas()} shortened, {pointed.with_commas()} on a line"
        + unless_zero(layout.scene.sites.count(site => site.is_pinned()), "pinned")
        + unless_zero(layout.scene.hidden.size, "hidden")
    }
    :failed(scene, unplaced) => {
      kind = if scene.sites[unplaced[0].site].is_pinned() { "pinned" } else { "essential" }
      "FAILED, no room found for {unplaced.size.with_noun("{kind} name", "{kind} names")}"
    }
  }

  "{outcome.scene().frame.width()} px: {result}"
}

fn unless_zero(count: Size, word: Str) -> Text {
  if count == 0 { "" } else { ", {count.with_commas()} {word}" }
}

fn by_priority(scene: Scene, omitted: [Omission]) -> List<Omission> {
  var sorted = copy omitted
  sorted.sort_with((a, b) => scene.sites[a.site].outranks(scene.sites[b.site]))
  sorted
}

fn explain(scene: Scene, omission: Omission) -> Text {
  blockers =
    omission.blockers.first_items(blockers_shown).map(obstacle => describe(scene, obstacle))
  others = omission.blockers.size - blockers.size
  rest = if others > 0 { " and {others} more" } else { "" }
  "{scene.sites[omission.site].name()}: blocked by {blockers.join(", ")}{rest}"
}

fn describe(scene: Scene, obstacle: Obstacle) -> Text {
  match obstacle {
    :frame => "the frame"
    :area(area) => "the area {scene.areas[area].name}"
    :marker(site) => "the marker of {scene.sites[site].name()}"
    :label(site) => "the label of {scene.sites[site].name()}"
    :pointer(site) => "the line of {scene.sites[site].name()}"
  }
}
