// Offers a script scopes and steps of every kind, whether or not it should accept them, and has a
// drone fly those that it does.
import missions {
  Action, Drone, Machine, MissionId, Point, RoutineId, Run, Scope, ScopeId, Script, Step,
}
import random { Rng }
import ./farm { camera_scope, flight_scope }
import ./worlds { Operation, Request, World }

// No flight here is long enough to use it up.
const full_charge = u32.max_value()

// Each action, and one that undoes it.
const pairs: [(Action, Action); 7] = [
  (:take_off, :land),
  (:land, :take_off),
  (:start_camera, :stop_camera),
  (:stop_camera, :start_camera),
  (:fly_to(Point { east: 1 }), :fly_to(Point {})),
  (:photograph(Point {}), :photograph(Point {})),
  (:swap_battery, :swap_battery),
]

fn any_pair(edit rng: Rng) -> (Action, Action) { pairs[rng.below(pairs.size)] }

// Most exit routines undo the entry, and the rest do anything.
fn any_scope(edit rng: Rng) -> Scope {
  actions = List.filled_by(rng.below(3), _ => any_pair(edit rng))
  exit = if rng.below(3) == 0 {
    List.filled_by(rng.below(3), _ => any_pair(edit rng).0)
  } else {
    actions.reversed().map(pair => pair.1)
  }

  Scope { name: "", entry: actions.map(pair => pair.0), exit }
}

fn any_nesting(edit rng: Rng, scopes: [ScopeId]) -> List<ScopeId> {
  List.filled_by(rng.below(5), _ => scopes[rng.below(scopes.size)])
}

fn any_step(edit rng: Rng, scopes: [ScopeId], routines: [RoutineId]) -> Step {
  routine = routines[rng.below(routines.size)]
  match rng.below(5) {
    0..=2 => :act(any_pair(edit rng).0)
    3 => :repeat(u32(rng.below(3)), Point { north: 1 }, routine)
    else => :inside(any_nesting(edit rng, scopes), routine)
  }
}

fn can_fly_alone(script: Script, mission: MissionId) -> Bool {
  var machine = Machine.new(script), drone = Drone.new(full_charge)
  machine.request(mission) catch _ { panic("the mission was just added") }
  while machine.next_command() is some(command) {
    drone.obey(command) catch _ { return false }
  }

  true
}

fn world_of_missions_that_fly_alone(edit rng: Rng) -> World {
  var script = Script.new(), routines: List<RoutineId> = [script.add_routine([])]
  var scopes: List<ScopeId> = [script.add_scope(flight_scope), script.add_scope(camera_scope)]

  for _ in 0..3 {
    scope = script.add_scope(any_scope(edit rng)) catch _ { continue }
    scopes.push(scope)
  }

  for _ in 0..8 {
    steps = List.filled_by(1 + rng.below(2), _ => any_step(edit rng, scopes, routines))
    routine = script.add_routine(steps) catch _ { continue }
    routines.push(routine)
  }

  // Few long missions would fly if they were drawn whole, so each one adds to the last that flew.
  var timeline = List.filled(600, List<Operation>())
  for _ in 0..8 {
    nesting = any_nesting(edit rng, scopes)
    var steps = List<Step>()
    for _ in 0..12 {
      longer = steps + List.filled_by(1 + rng.below(2), _ => any_step(edit rng, scopes, routines))
      body = script.add_routine(longer) catch _ { continue }
      mission = script.add_mission("", [:inside(nesting, body)])
      if not can_fly_alone(script, mission) { continue }
      steps = longer

      // Later requests tend to be more urgent, so most of them interrupt.
      for _ in 0..2 * steps.size {
        time = rng.below(timeline.size)
        request = Request { mission, urgency: time + rng.below(20), origin: Point {} }
        timeline[time].push(:request(request))
      }
    }
  }

  World { script, timeline }
}

fn expect_to_fly(world: World) {
  var drone = Drone.new(full_charge), saved = Map<Run, (Bool, Bool)>()
  for event in world.fly() {
    state = (drone.is_flying, drone.is_camera_on)
    if event is some(:command(command)) { expect drone.obey(command) succeeds }
    if event is some(:suspended(run)) { saved[run] = state }
    if event is some(:resumed(run)) { expect saved.swap_remove(run) == state }
  }
}

test "missions that fly alone can interrupt one another, and resume as they were" (seed: u32) {
  var rng = random.new(u64(seed))
  for _ in 0..10 {
    var world = world_of_missions_that_fly_alone(edit rng)
    expect_to_fly(world)
    world.add_controls(edit rng)
    expect_to_fly(world)
    world.add_shifts(edit rng)
    expect_to_fly(world)
    world.add_reports(edit rng)
    expect_to_fly(world)
  }
}
