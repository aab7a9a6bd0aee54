test "calls that do nothing leave no code" {
  var script = Script.new()
  nothing = script.add_routine([])
  recharge = script.add_routine([:act(:swap_battery)])
  routine = script.compile([
    :call(nothing),
    :inside([], nothing),
    :repeat(4_000_000_000, Point {}, nothing),
    :repeat(0, Point {}, recharge),
  ])

  expect script.code[routine.address] is :end
}

test "a scope around nothing is still opened" {
  var script = Script.new()
  scope = script.add_scope(Scope { name: "hop", entry: [:take_off], exit: [:land] })
  nothing = script.add_routine([])
  :call(call) = script.compile_step(:inside([scope], nothing)) else panic("expected a call")
  expect script.code[call.address..] == [:open(scope), :end]
}

test "an id that the script never gave is refused, and nothing is added" {
  var script = Script.new()
  routine = script.add_routine([:act(:swap_battery)])
  before = copy script
  step: Step = each(
    :call(RoutineId(1)),
    :repeat(0, Point {}, RoutineId(1)),
    :inside([], RoutineId(1)),
    :inside([ScopeId(0)], routine),
  )

  expect script.add_mission("lost", [:inside([], routine), step]) fails :unknown_id
  expect script.code == before.code and script.missions == before.missions
  expect script.routines == before.routines and script.scopes == before.scopes
  expect script.defaults == before.defaults
}

test "offsets may add up to the largest coordinate, and no further" {
  var script = Script.new()
  photo = script.add_routine([:act(:photograph(Point { north: 1 }))])
  expect script.add_routine([:repeat(2_147_483_647, Point { north: 1 }, photo)]) succeeds
  expect script.add_routine([:repeat(2_147_483_648, Point { north: 1 }, photo)]) fails :too_far

  longest = Point { east: i32.min_value() }
  expect script.add_routine([:repeat(u32.max_value(), longest, photo)]) fails :too_far
}

expect "{Refusal.unknown_id}" == "the id isn't from this script"
expect "{Refusal.too_far}" == "the offsets add up to more than 2147483647 m"
expect "{Refusal.needs_scope}" == "only a scope may take off, land, or start or stop the camera"

expect "{Refusal.unbalanced_scope}"
  == "the scope doesn't leave flight and the camera as it found them"

expect "{Refusal.unknown_run}" == "the run is over, or isn't from this machine"
expect "{Refusal.no_action}" == "there's no action to send again"
