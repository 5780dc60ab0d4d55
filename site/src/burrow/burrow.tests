import random
import ../world_helpers { scene_in_full_view, stroke_at_random }

// These numbers were recorded, so that no change to how the burrow plays goes unnoticed.
test "300 random strokes with no undo give the recorded numbers" {
  set_time_limit(120s)
  var world = scene_in_full_view(), rng = random.new(1), waited = 0
  for _ in 0..300 {
    stroke_at_random(edit world, edit rng)
    world.advance(0.5)
    waited += world.burrow.marks.waiting.size
  }

  scene = world.burrow.colony
  places = scene.crowd.strides.sum(stride => stride.to)
  expect (scene.deliveries, scene.wear.polish.sum(), places, scene.heap, waited)
    == (1421, 14481370, 293498, 78, 1679)
}
