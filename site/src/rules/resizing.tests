import ./fixtures { busy_scene }
import ./performance
import ./sample { box_tree_scene }

fn resized(take scene: Scene, stage: Stage) -> Scene {
  refit(edit scene, House { ..scene.house, stage })
  scene
}

test "each direction is taken by itself" {
  (was, now, is_counted) = each(
    ((300, -150), (300, -150), false),
    ((301, 0), (300, 0), true),
    ((-400, 250), (-300, 150), true),
    ((401, 0), (301, 0), false),
    ((-460, -300), (-360, -200), false),
    ((435, 190), (335, 150), true),
    ((-350, 280), (-300, 180), true),
  )
  (spot, small) = (Spot { x: was.0, y: was.1 }, Stage { width: 600, depth: 300 })
  expect carried(spot, Stage {}, small) == Spot { x: now.0, y: now.1 }
  expect must_come_in(spot, Stage {}, small) == is_counted
}

test "a place on the old edge stays put as the stage grows, and one just past it goes with it" {
  large = Stage { width: 1200, depth: 800 }
  expect carried(Spot { x: 400, y: -251 }, Stage {}, large) == Spot { x: 400, y: -401 }
}

test "a file's place that's as far off as can be stays off" {
  corner = Spot { x: farthest, y: -farthest }
  expect carried(corner, Stage {}, Stage { width: 1600, depth: 1200 }) == corner
}

test "a place is counted once, even if it comes in both ways" {
  var scene = fixtures.pillar_scene()
  scene.furniture[0].at = Spot { x: 390, y: 240 }
  expect count_squeezed(scene, Stage { width: 400, depth: 300 }) == 2
}

fn places_in(scene: Scene) -> List<Spot> {
  words = scene.script.lines.flat_map(line => line.words)
  scene.cast.map(actor => actor.opening.at)
    + scene.furniture.map(piece => piece.at)
    + words.flat_map(word => word.moves.values().map(move => move.to))
}

test "the count is of the places that the new stage has no room for" (seed: u32, stage: Stage) {
  was = busy_scene(seed)
  (before, after) = (places_in(was), places_in(resized(was, stage)))
  var moved_in = 0
  for index, spot in before {
    now = after[index]
    if (spot.x.abs() <= 400 and now.x != spot.x) or (spot.y.abs() <= 250 and now.y != spot.y) {
      moved_in += 1
    }
  }

  expect count_squeezed(was, stage) == moved_in
}

test "walks are timed afresh" {
  // Maria hurries to (130, 90), from 307 cm away and then from 506.
  ends = [box_tree_scene(), resized(box_tree_scene(), Stage { width: 1200 })].map(
    scene => performance.Performance(scene).tracks[1].walks[0].end
  )
  expect ends == [1400 + 1535, 1400 + 2530]
}
