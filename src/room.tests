import ./geometry { Rect }
import ./samples { clustered, cornered, crowded, odd, overruled, scene_of, town }
import ./scene { Scene }
import ./search
import ./slow_model { room_anywhere, room_for }

fn expect_cheapest_of_every_pixel(scene: Scene, may_go_far: Bool) {
  chosen = copy search.run(scene).board.chosen
  for site, own in scene.sites {
    var board = Board.new(scene)
    for other, spot in chosen {
      if other != site { board.set(other, spot) }
    }

    others = board.chosen.filter_map(spot => spot?.label)
    room = if may_go_far { room_anywhere(own, scene, others) } else { room_for(own, scene, others) }
    costs = room.map(label => {
      spots.at(own, label.form, scene.gap, label.rect).cost + board.confusion(site, label)
    })

    expect cheapest(board, site, [], Goal { may_go_far }, _ => true)?.cost == costs.min()
  }
}

test "the cheapest spot costs the same as when every pixel is tried" (seed: u64) {
  set_time_limit(120s)
  scene = each(if seed % 2 == 0 { odd(seed) } else { clustered(seed) }, overruled(seed))
  expect_cheapest_of_every_pixel(scene, may_go_far: false)
}

test "the cheapest spot in the whole frame does too" (seed: u64) {
  set_time_limit(120s)
  expect_cheapest_of_every_pixel(each(cornered(seed), crowded(seed)), may_go_far: true)
}

test "an omitted name takes the room of the least important name that it can" {
  (left, right, taken) = each((1, 2, 4), (2, 1, 48))
  scene = scene_of(92, 10, [town(46, 5, 3), town(2, 5, left), town(90, 5, right)])
  var board = Board.new(scene)
  board.set(1, spots.at(scene.sites[1], 0, 0, Rect.at(4, 0, 40, 10)))
  board.set(2, spots.at(scene.sites[2], 0, 0, Rect.at(48, 0, 40, 10)))
  expect for_lacking(board, 0, [])?.label.rect.left == taken
}
