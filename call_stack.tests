import ./script { Scope }

type Rig { script: Script, tree: ScopeTree, stack: CallStack }

fn Rig.new(take script: Script) -> Rig {
  var tree = ScopeTree.new(script.defaults)
  stack = CallStack.new(script, edit tree)
  Rig { script, tree, stack }
}

// Runs the mission until it finishes or has taken `limit` actions.
fn Rig.run(edit self, edit top: Frame, origin: Point = Point {}, limit: Int = 100) -> List<Action> {
  var actions = List<Action>()
  while actions.size < limit and not top.is_finished(@script) {
    if @stack.step(edit top, origin, @script, edit @tree) is some(action) { actions.push(action) }
  }

  actions
}

const grid = MissionId(0)

fn grid_rig() -> Rig {
  var script = Script.new()
  photo = script.add_routine([:act(:photograph(Point { east: 1 }))])
  row = script.add_routine([:repeat(3, Point { east: 10 }, photo)])
  _ = script.add_mission("grid", [:repeat(2, Point { north: -5 }, row), :act(:swap_battery)])
  Rig.new(script)
}

test "repeats move the origin, and a call returns to its caller" {
  var rig = grid_rig(), top = rig.stack.start_of(grid)
  places: List<(i32, i32)> = [(101, 0), (111, 0), (121, 0), (101, -5), (111, -5), (121, -5)]
  photos = places.map(((east, north)) => Action.photograph(Point { east, north }))
  expect rig.run(edit top, Point { east: 100 }) == photos + [:swap_battery]
}

test "a saved frame goes on after another run of the same mission" {
  var rig = grid_rig(), first = rig.stack.start_of(grid), second = rig.stack.start_of(grid)
  before = rig.run(edit first, limit: each(0..8))
  whole = rig.run(edit second)
  expect whole.size == 7 and before + rig.run(edit first) == whole
  expect rig.stack.frames.size == rig.stack.permanent_frames
}

test "a mission starts inside its first scopes, and finishes inside its last" {
  var script = Script.new()
  outer = script.add_scope(Scope { name: "outer" })
  inner = script.add_scope(Scope { name: "inner" })
  recharge = script.add_routine([:act(:swap_battery)])
  mission = script.add_mission("", [:inside([outer, inner], recharge), :inside([inner], recharge)])

  var rig = Rig.new(script), top = rig.stack.start_of(mission)
  outer_node = rig.tree.child(root, outer, [])
  expect top.node == rig.tree.child(outer_node, inner, [])
  expect rig.run(edit top) == [:swap_battery, :swap_battery]
  expect top.node == rig.tree.child(root, inner, [])
}

test "the longest repeat ends after its last round" {
  var script = Script.new()
  recharge = script.add_routine([:act(:swap_battery)])
  mission =
    script.add_mission("", [:act(:fly_to(Point {})), :repeat(u32.max_value(), Point {}, recharge)])

  var rig = Rig.new(script), top = rig.stack.start_of(mission)
  expect rig.run(edit top, limit: 1) == [:fly_to(Point {})]
  top.round = u32.max_value() - 2
  expect rig.run(edit top) == [:swap_battery, :swap_battery]
}
