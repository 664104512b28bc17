// Looks at what the page draws. Most of these use seed 6, which soon grows a court of every kind.
import shading
import test_tabs { BrowserTab, TestColor, css }
import ../picture/props
import ../picture/scene { Scene }
import ../places { square_under }
import ../testing/islands { plant_one_loop, plant_slanting_island, restart_with_twin }
import ../testing/pixels { at, color_of, ground_of, look_after }
import ../testing/pointers { tap_on }
import ../testing/tabs { figure, open_page }
import ../testing/worlds { first_cloud }
import ../world/world { World }

with test_tabs

fn look_when(tab: BrowserTab, edit twin: World, is_ready: fn(World) -> Bool) {
  var frames = 0
  while not is_ready(twin) {
    twin.step(0.1, none)
    frames += 1
    expect frames < 1000
  }

  look_after(tab, 100ms * frames)
}

fn is_fiery(color: TestColor) -> Bool { color.r > 200 and color.g < 185 and color.b < 125 }

test "the first loop is paved on an island's lawn, and hedges grow beside it" {
  set_time_limit(1200s)
  tab = open_page("/?seed=6", has_gpu: true)
  look_after(tab, 100ms)
  expect ground_of(tab, at(30, -23)) == :water
  expect ground_of(tab, at(20, 0)) == :lawn
  expect ground_of(tab, at(4, 4)) == :lawn

  look_after(tab, 8s)
  expect ground_of(tab, at(1, -1.9)) == :stone
  expect ground_of(tab, at(1, -1.3)) == :hedge
}

test "a lantern goes all the way round to the spot behind the gate, and leaves a ribbon" {
  set_time_limit(1200s)
  tab = open_page("/?seed=6", has_gpu: true)
  plant_one_loop(tab)
  tap_on(tab, at(-2, 3), pause: 0ms)
  look_after(tab, 1500ms)
  expect tab.texts(css("#caption"))
    == ["That spot is 2 squares from the gate. The shortest way takes 22 steps and 4 right turns."]

  // After twelve steps it's halfway down the east side.
  flame = color_of(tab, at(3.83, 0.55))
  expect flame.r > 245 and flame.g > 235
  expect is_fiery(color_of(tab, at(1, -1.83)))
  expect not is_fiery(color_of(tab, at(1, 3.83)))
  expect is_fiery(color_of(tab, at(-2, 3.6)))
}

test "the gate stands at the entrance, with a fountain in the first loop" {
  set_time_limit(1200s)
  tab = open_page("/?seed=6", has_gpu: true)
  plant_one_loop(tab)
  look_after(tab, 2s)
  expect is_fiery(color_of(tab, at(-2.65, 0.5))) and is_fiery(color_of(tab, at(-1.4, 0.5)))
  expect ground_of(tab, at(1.7, 1.3)) == :water
}

test "trees blossom on the lawn" {
  set_time_limit(1200s)
  tab = open_page("/?seed=6", has_gpu: true)
  look_after(tab, 100ms)
  scene = Scene.of(first_cloud(0))
  cherries = scene.figures.filter(it => it.kind == :tree and it.color.b > 0.4)
  crown = (cherries.last() else panic("there's a cherry tree")).at
  color = color_of(tab, at(F64(crown.x), F64(crown.y) - 0.3))
  expect color.r > color.g + 15 and color.b > 150
}

test "the cherry trees on the south shore leave the path behind them in view" {
  set_time_limit(1200s)
  tab = open_page("/?seed=1", has_gpu: true)
  plant_slanting_island(tab, -16)
  look_after(tab, 3s)
  for x in -16..=-10 { expect ground_of(tab, at(F64(x), 12)) == :stone }
  blossom = color_of(tab, at(-11.4, 13.8))
  expect blossom.r > blossom.g + 15 and blossom.b > 150
}

test "stones fly from the pile on the barge" {
  set_time_limit(1200s)
  tab = open_page("/?seed=6", has_gpu: true)
  var twin = restart_with_twin(tab, 6)
  look_when(tab, edit twin, it => it.time() > 0.45)
  stack = twin.works.barge.to_f64()
  expect ground_of(tab, at(stack.x - 0.33, stack.y - 0.2)) == :stone
  stone =
    Scene.of(twin).figures.filter(it => it.kind == :stone).min_by(it => it.at.x.to_int_clamped())
  flying = (stone else panic("a stone is in the air")).at.to_f64()
  expect flying.x > 8.0 and ground_of(tab, at(flying.x, flying.y)) == :stone
}

test "a loop that would make a trap is crossed out in red, and counted" {
  set_time_limit(1200s)
  tab = open_page("/?seed=6", has_gpu: true)
  var twin = restart_with_twin(tab, 6)
  look_when(tab, edit twin, it => it.works.rejection is not none)
  trap = twin.works.rejection?.trap else panic("there's a rejection")
  expect is_fiery(color_of(tab, at(F64(trap.x), F64(trap.y))))
  expect figure(tab, "traps") == 1
}

test "a visitor walks the paths" {
  set_time_limit(1200s)
  tab = open_page("/?seed=6", has_gpu: true)
  var twin = restart_with_twin(tab, 6)
  look_when(tab, edit twin, it => it.crowd.visitors.any(visitor => visitor.walk.along > 5))
  person = Scene.of(twin).figures.first_where(it => it.kind == :person) else panic("there's one")
  expect twin.garden?.maze.is_paved(square_under(person.at + shading.vec2(0, 0.4))) == true

  // Its coat is a strong color, which the paving isn't.
  coat = color_of(tab, at(F64(person.at.x), F64(person.at.y) + 0.15))
  expect (coat.r - coat.b).abs() > 70 or coat.g < min(coat.r, coat.b) - 50
}

fn grown(twin: World, kind: props.Kind) -> props.Prop? {
  Scene.of(twin).props
    .first_where(it => it.kind == kind and (it.half_size.x % 1 - 0.6).abs() < 0.001)
}

test "the larger loops are planted with flowers and topiary" {
  set_time_limit(1200s)
  tab = open_page("/?seed=6", has_gpu: true)
  var twin = restart_with_twin(tab, 6)
  look_when(
    tab,
    edit twin,
    it => grown(it, :flower_bed) is not none and grown(it, :topiary) is not none,
  )
  (some(bed), some(topiary)) =
    (grown(twin, :flower_bed), grown(twin, :topiary)) else panic("they've grown")

  // No leaf or lawn has as much red or blue in it as a petal does.
  petals = [-0.3, -0.1, 0.1, 0.3].map(x => color_of(tab, at(F64(bed.at.x) + x, F64(bed.at.y))))
  expect petals.any(it => max(it.r, it.b) > max(it.g, 130))
  tip = (topiary.at + topiary.half_size - 0.6).to_f64()
  cone = color_of(tab, at(tip.x - 0.2, tip.y - 0.4))
  gravel = color_of(tab, at(tip.x + 0.35, tip.y - 0.55))
  expect cone.g > cone.b + 60 and gravel.g < gravel.b + 40 and gravel.b > 90
}

test "night falls, and brings out fireflies and floating candles" {
  set_time_limit(1200s)
  tab = open_page("/?seed=6", has_gpu: true)
  var twin = restart_with_twin(tab, 6)
  look_when(tab, edit twin, it => it.time() > 60)
  expect color_of(tab, at(-34, 24)).g < 60

  scene = Scene.of(twin)
  firefly =
    scene.glows.first_where(it => it.color.g > 1 and it.strength > 0.9 and it.from.length() < 20)
  spark = (firefly else panic("one is lit")).from.to_f64()
  expect color_of(tab, at(spark.x, spark.y)).g > 180
  candle = scene.figures.first_where(
    it => it.kind == :lantern and it.at.x.abs() < 34 and it.at.y.abs() < 25
  )
  flame = (candle else panic("one is in view")).at.to_f64()
  expect color_of(tab, at(flame.x, flame.y)).r > 230

  // The fountain is lit from within.
  expect color_of(tab, at(1.7, 1.3)).b > 160
}
