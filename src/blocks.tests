import ./samples { odd }

fn is_among(point: Point, points: [Point]) -> Bool {
  points.any(low => low.x <= point.x and low.y <= point.y)
    and points.any(high => high.x >= point.x and high.y >= point.y)
}

// Halves the block down to single positions, and returns those.
fn checked_positions(block: Block, site: Site, gap: Int) -> List<Label> {
  (nearer, farther) = block.halves() else return [spots.at(site, block.form, gap, block.near).label]
  labels = checked_positions(nearer, site, gap) + checked_positions(farther, site, gap)
  if block.core() is some(core) { expect labels.all(label => label.rect.contains(core.rect)) }
  if block.extremes(site, gap).lines is some(fan) {
    expect labels.all(label => {
      label.pointer is some(line)
        and is_among(line.from, fan.starts)
        and is_among(line.to, fan.tips)
    })
  }

  labels
}

test "a block's core and fan hold for each of its positions, and halving loses none" (seed: u64) {
  scene = odd(seed)
  for block in around(scene, 0, 0, may_go_far: each(false, true)) {
    columns = (block.far.left - block.near.left).abs() + 1
    rows = (block.far.top - block.near.top).abs() + 1
    labels = checked_positions(block, scene.sites[0], scene.gap)
    expect Set.of(labels.map(label => label.rect)).size == columns * rows
  }
}
