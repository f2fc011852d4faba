import ./blockers
import ./samples { clustered, crowded, knotted, odd, row, with_short_form }

fn sample(seed: u64) -> Scene {
  match seed % 3 {
    0 => clustered(seed)
    1 => crowded(seed)
    else => row(seed)
  }
}

fn Search.has_failed(self) -> Bool {
  @order.any(site => @board.scene.sites[site].is_essential and @board.chosen[site] is none)
}

test "trying only the names that are due leaves no name a better spot to take" (seed: u64) {
  scene = sample(seed)
  var search = Search.new(scene)
  if not search.place_essentials() { return }
  search.place_by_priority()

  for site in 0..scene.sites.size {
    expect not search.agenda.has(:attempt, site)
    search.agenda.add(:attempt, site)
  }

  expect not search.pass(copy search.order, 0)
}

fn shown_on(board: Board) -> List<Bool> { board.chosen.map(spot => spot is not none) }

// How many names of each priority are shown within reach, from the most important. An essential one
// that's brought near is a gain, whatever names give way to it.
fn Search.tally(self) -> List<Int> {
  @priority_ranges().flat_map(((start, end)) => {
    near = @order[start..end].filter(site => not room.is_lacking(@board, site))
    [near.count(site => @board.scene.sites[site].is_essential), near.size]
  })
}

fn expect_first_difference_is_a_gain(scene: Scene) {
  var search = Search.new(scene)
  if not search.place_essentials() { return }

  var heedless = copy search
  order = copy search.order
  for (start, end) in search.priority_ranges() {
    search.place_priority(order[..end], start)
    heedless.settle(order[..end], start)
    expect shown_on(search.clarified) == shown_on(search.board)
    if search.tally() > heedless.tally() { return }
    expect shown_on(search.clarified) == shown_on(heedless.board)
  }
}

test "the first difference that minding doubt makes to the names is always a gain" (seed: u64) {
  expect_first_difference_is_a_gain(each(sample(seed), odd(seed)))
}

test "a move out of doubt may bring a far essential name near, at a lesser one's expense" {
  expect_first_difference_is_a_gain(knotted(u64(each(904, 4338, 5577))))
}

test "which label is blamed doesn't depend on the order of the search's moves" (seed: u64) {
  scene = sample(seed)
  search = run(scene)
  if search.has_failed() { return }

  var fresh = Board.new(scene)
  for site in search.order { fresh.set(site, search.board.chosen[site]) }
  for site in search.order {
    if search.board.chosen[site] is not none { continue }
    for label in blockers.sample(search, site) {
      expect blockers.blame(search.board, site, label) == blockers.blame(fresh, site, label)
    }
  }
}

// Beside the marker comes before a line, and there the editor's order of forms decides.
fn is_better_remedy(label: Label, other: Label) -> Bool {
  label.pointer is none and (other.pointer is not none or label.form < other.form)
}

type FormCount = Int where 0 <= it <= 8

test "a better remedy costs less, in whatever position" (seed: u64, more_forms: FormCount) {
  var scene = sample(seed)
  for edit site in scene.sites {
    for index in 0..more_forms { site = with_short_form(site, 20 - 2 * index) }
  }

  for options in Search.new(scene).options {
    for spot in options {
      expect options.all(
        other => not is_better_remedy(spot.label, other.label) or spot.cost < other.cost
      )
    }
  }
}
