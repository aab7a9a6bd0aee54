// Random scripts, requests, controls and reports, and what the machine does with them. There are
// few scopes, so that missions often share one, nest it differently or open it inside itself.
import missions {
  Action, Event, Machine, MissionId, Point, RoutineId, Run, Scope, ScopeId, Script, Setting,
  Settings, Step,
}
import random { Rng }

pub const defaults = Settings { height: 1, speed: 2, zoom: 0, band: :thermal }

pub data Request { mission: MissionId, urgency: Int, origin: Point }

pub type Control = cancel | hold | release | set_urgency(Int) | shift(Point)

pub fn Control.apply(self, edit machine: Machine, run: Run) {
  match self {
    :cancel => machine.cancel(run)
    :hold => machine.hold(run)
    :release => machine.release(run)
    :set_urgency(urgency) => machine.set_urgency(run, urgency)
    :shift(offset) => machine.shift(run, offset)
  }
}

// The lists hold what was added to the script, in the order of its ids.
pub data World {
  script: Script,
  scopes: List<Scope> = [],
  routines: List<List<Step>> = [],
  missions: List<List<Step>> = [],
  // The requests that are made before each of the first calls of `next`.
  schedule: List<List<Request>> = [],
  // The controls that are tried after those requests.
  controls: List<List<(Control, Run)>> = [],
  // The times at which the latest command is reported as not done: before the requests, and after
  // the controls.
  early_reports: Set<Int> = Set(),
  late_reports: Set<Int> = Set(),
}

pub fn World.new(seed: u64) -> World {
  var rng = random.new(seed)
  var world = World { script: Script.new(defaults) }

  var scopes = List<ScopeId>()
  for _ in 0..=rng.below(4) {
    scope = random_scope(edit rng)
    scopes.push(world.script.add_scope(scope))
    world.scopes.push(scope)
  }

  var routines = List<RoutineId>()
  for _ in 0..=rng.below(4) {
    steps = random_steps(edit rng, scopes, routines)
    routines.push(world.script.add_routine(steps))
    world.routines.push(steps)
  }

  world.schedule = List.filled(1 + rng.below(80), List<Request>())
  for _ in 0..3 {
    steps = random_steps(edit rng, scopes, routines)
    mission = world.script.add_mission("", steps)
    world.missions.push(steps)
    for _ in 0..=rng.below(3) {
      request = Request { mission, urgency: rng.below(5), origin: random_point(edit rng) }
      world.schedule[rng.below(world.schedule.size)].push(request)
    }
  }

  world
}

// Most of the controls are for one of the latest runs, which are the likeliest not to be over.
pub fn World.add_controls(edit self, edit rng: Rng) {
  rarity = 1 + rng.below(8)
  var runs = List<Run>(), controls = List.filled(@schedule.size, List<(Control, Run)>())
  for time, requests in @schedule {
    for request in requests {
      runs.push(Run { mission: request.mission, number: runs.size })
    }

    if runs.is_empty() or rng.below(rarity) > 0 { continue }
    for _ in 0..=rng.below(3) {
      choices = runs.last_items(if rng.below(3) == 0 { runs.size } else { 3 })
      controls[time].push((random_control(edit rng), choices[rng.below(choices.size)]))
    }
  }

  // Half of the flights end with no run held.
  if rng.below(2) == 0 {
    rng.shuffle(edit runs)
    for run in runs { controls[controls.size - 1].push((:release, run)) }
  }

  @controls = controls
}

// Puts shifts among the controls, which have to be added first.
pub fn World.add_shifts(edit self, edit rng: Rng) {
  var runs = List<Run>()
  for time, requests in @schedule {
    for request in requests {
      runs.push(Run { mission: request.mission, number: runs.size })
    }

    edit controls = @controls[time]
    for run in runs {
      while rng.below(8) == 0 {
        controls.insert(rng.below(controls.size + 1), (:shift(random_point(edit rng)), run))
      }
    }
  }
}

// Reports are tried whatever the latest event is, so most of them are refused.
pub fn World.add_reports(edit self, edit rng: Rng) {
  rarity = 2 + rng.below(4)
  for time in 0..@schedule.size {
    if rng.below(rarity) == 0 { @early_reports.add(time) }
    if rng.below(rarity) == 0 { @late_reports.add(time) }
  }
}

// Ten worlds, each without controls, then with all but shifts, then with those too, and then with
// reports as well.
pub fn variations(seed: u32) -> List<World> {
  var rng = random.new(u64(seed)), worlds = List<World>()
  for variation in 0..10 {
    var world = World.new(u64(seed) * 10 + u64(variation))
    worlds.push(world)
    world.add_controls(edit rng)
    worlds.push(world)
    world.add_shifts(edit rng)
    worlds.push(world)
    world.add_reports(edit rng)
    worlds.push(world)
  }

  worlds
}

// Returns what each call of `next` gave, until the schedule has ended and the machine is idle.
pub fn World.fly(self) -> List<Event?> {
  var machine = Machine.new(@script), events = List<Event?>()
  while events.size < @schedule.size or events[events.size - 1] is not none {
    if @early_reports.has(events.size) {
      machine.report_not_done() catch :no_action {}
    }

    if @schedule.get(events.size) is some(requests) {
      for request in requests {
        machine.request(request.mission, request.urgency, request.origin)
      }
    }

    if @controls.get(events.size) is some(controls) {
      for (control, run) in controls {
        control.apply(edit machine, run) catch :unknown_run {}
      }
    }

    if @late_reports.has(events.size) {
      machine.report_not_done() catch :no_action {}
    }

    events.push(machine.next())
  }

  events
}

pub fn random_control(edit rng: Rng) -> Control {
  match rng.below(8) {
    0 => :cancel
    1 | 2 => :hold
    3 | 4 => :release
    else => :set_urgency(rng.below(5))
  }
}

const opposites = [[Action.take_off, :land], [Action.start_camera, :stop_camera]]

fn random_scope(edit rng: Rng) -> Scope {
  var scope = Scope {
    name: "",
    entry: List.filled_by(random_size(edit rng), _ => random_action(edit rng)),
    exit: List.filled_by(random_size(edit rng), _ => random_action(edit rng)),
    settings: List.filled_by(random_size(edit rng), _ => random_setting(edit rng)),
  }

  // Only the counts have to match, so each opposite can go anywhere in either routine.
  for _ in 0..rng.below(3) {
    for action in opposites[rng.below(opposites.size)] {
      edit routine = if rng.below(2) == 0 { scope.entry } else { scope.exit }
      routine.insert(rng.below(routine.size + 1), action)
    }
  }

  scope
}

// Most lists are short, so that a flight has many switches.
fn random_size(edit rng: Rng) -> Size {
  if rng.below(8) == 0 { rng.below(12) } else { rng.below(4) }
}

fn random_steps(edit rng: Rng, scopes: [ScopeId], routines: [RoutineId]) -> List<Step> {
  List.filled_by(random_size(edit rng), _ => random_step(edit rng, scopes, routines))
}

fn random_step(edit rng: Rng, scopes: [ScopeId], routines: [RoutineId]) -> Step {
  routine = rng.choice(routines) else return :act(random_action(edit rng))
  match rng.below(7) {
    0 => :act(random_action(edit rng))
    1 => :call(routine)
    2 => :repeat(u32(rng.below(4)), random_point(edit rng), routine)
    else =>
      :inside(List.filled_by(random_size(edit rng), _ => scopes[rng.below(scopes.size)]), routine)
  }
}

fn random_action(edit rng: Rng) -> Action {
  match rng.below(3) {
    0 => :swap_battery
    1 => :fly_to(random_point(edit rng))
    else => :photograph(random_point(edit rng))
  }
}

fn random_setting(edit rng: Rng) -> Setting {
  value = u8(rng.below(3))
  match rng.below(4) {
    0 => :height(value)
    1 => :speed(value)
    2 => :zoom(value)
    else => :band(missions.Band.all[value])
  }
}

fn random_point(edit rng: Rng) -> Point {
  Point { east: i32(rng.below(200) - 100), north: i32(rng.below(200) - 100) }
}
