// Pinned labels go on the board first. From then on they're fixed obstacles, and the rest of the
// search has only the other names to arrange.
part of search

// Returns whether every pin has room.
fn Search.place_pins(edit self) -> Bool {
  scene = @board.scene
  for site in @order {
    spot = spots.pinned(scene.sites[site], scene.gap) else continue
    if @board.try_to_pin(site, spot) is some(obstacle) { @pin_blockers[site] = obstacle }
  }

  if not @pin_blockers.is_empty() { return false }

  @clarified = @board
  @order.retain(site => not scene.sites[site].is_pinned())
  for site in @order {
    if @options[site].all(spot => @board.is_free(site, spot.label)) { continue }
    @options[site] = options_for(@board, site)
  }

  true
}
