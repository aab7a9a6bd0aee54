import ./script { Scope }

// Its script has one mission.
type Rig { script: Script, tree: ScopeTree, start: CallStack }

fn Rig.new(take script: Script) -> Rig {
  var tree = ScopeTree.new(script.defaults)
  starts = starts_of(script, edit tree)
  Rig { script, tree, start: starts[MissionId(0)] }
}

// Runs the mission until it finishes or has taken `limit` actions.
fn Rig.run(
  edit self,
  edit stack: CallStack,
  origin: Point = Point {},
  limit: Int = 100,
) -> List<Action> {
  var actions = List<Action>()
  while actions.size < limit and not stack.is_finished(@script) {
    if stack.step(@start, origin, @script, edit @tree) is some(action) { actions.push(action) }
  }

  actions
}

fn grid_rig() -> Rig {
  var script = Script.new()
  photo = script.add_routine([:act(:photograph(Point { east: 1 }))])
  row = script.add_routine([:repeat(3, Point { east: 10 }, photo)])
  _ = script.add_mission("grid", [:repeat(2, Point { north: -5 }, row), :act(:swap_battery)])
  Rig.new(script)
}

test "repeats move the origin, and a call returns to its caller" {
  var rig = grid_rig(), stack = rig.start.new_run()
  places: List<(i32, i32)> = [(101, 0), (111, 0), (121, 0), (101, -5), (111, -5), (121, -5)]
  photos = places.map(((east, north)) => Action.photograph(Point { east, north }))
  expect rig.run(edit stack, Point { east: 100 }) == photos + [:swap_battery]
}

test "two runs of a mission each go on where they stopped, in either order" {
  var rig = grid_rig(), alone = rig.start.new_run()
  whole = rig.run(edit alone)
  expect whole.size == 7

  var stacks = [rig.start.new_run(), rig.start.new_run()]
  before = [rig.run(edit stacks[0], limit: each(0..8)), rig.run(edit stacks[1], limit: each(0..8))]
  for i in each([0, 1], [1, 0]) {
    expect before[i] + rig.run(edit stacks[i]) == whole
    expect stacks[i].callers.is_empty()
  }
}

test "a mission starts inside its first scopes, and finishes inside its last" {
  var script = Script.new()
  outer = script.add_scope(Scope { name: "outer" })
  inner = script.add_scope(Scope { name: "inner" })
  recharge = script.add_routine([:act(:swap_battery)])
  _ = script.add_mission("", [:inside([outer, inner], recharge), :inside([inner], recharge)])

  var rig = Rig.new(script), stack = rig.start.new_run()
  outer_node = rig.tree.child(root, outer, [])
  expect stack.top.node == rig.tree.child(outer_node, inner, [])
  expect rig.run(edit stack) == [:swap_battery, :swap_battery]
  expect stack.top.node == rig.tree.child(root, inner, [])
}

test "the longest repeat ends after its last round" {
  var script = Script.new()
  recharge = script.add_routine([:act(:swap_battery)])
  _ = script.add_mission("", [
    :act(:fly_to(Point {})),
    :repeat(u32.max_value(), Point {}, recharge),
  ])

  var rig = Rig.new(script), stack = rig.start.new_run()
  expect rig.run(edit stack, limit: 1) == [:fly_to(Point {})]
  stack.top.round = u32.max_value() - 2
  expect rig.run(edit stack) == [:swap_battery, :swap_battery]
}
