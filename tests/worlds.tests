// Random scripts, requests, controls and reports, and what the machine does with them. There are
// few scopes, so that missions often share one, nest it differently or open it inside itself.
import missions {
  Action, Event, Machine, MissionId, Point, RoutineId, Run, Scope, ScopeId, Script, Setting,
  Settings, Step,
}
import random { Rng }

pub const defaults = Settings { height: 1, speed: 2, zoom: 0, band: :thermal }

pub data Request { mission: MissionId, urgency: Int, origin: Point }

pub type Control = cancel | hold | release | set_urgency(Int) | shift(Point)

pub fn Control.apply(self, edit machine: Machine, run: Run) {
  match self {
    :cancel => machine.cancel(run)
    :hold => machine.hold(run)
    :release => machine.release(run)
    :set_urgency(urgency) => machine.set_urgency(run, urgency)
    :shift(offset) => machine.shift(run, offset)
  }
}

// What a caller can do between two events.
pub type Operation = request(Request) | control(Control, Run) | report

// Returns whether the machine accepts it. A control may only be refused because its run is over,
// and a report because there's no action. Any other refusal fails.
pub fn Operation.try_on(self, edit machine: Machine) -> ignorable Bool {
  match self {
    :request(request) => _ = machine.request(request.mission, request.urgency, request.origin)
    :control(control, run) => control.apply(edit machine, run) catch :unknown_run { return false }
    :report => machine.report_not_done() catch :no_action { return false }
  }

  true
}

pub data World {
  script: Script,
  // These hold what was added to the script, in the order of its ids.
  scopes: List<Scope> = [],
  routines: List<List<Step>> = [],
  missions: List<List<Step>> = [],
  // The operations that are tried at each time, which is the number of calls of `next` so far.
  timeline: List<List<Operation>> = [],
}

pub fn World.operations_at(self, time: Int) -> [Operation] { @timeline.get(time) else [] }

// In the order of their runs' numbers.
pub fn World.requests(self) -> List<Request> { @timeline.flat_map(requests_in) }

fn requests_in(operations: [Operation]) -> List<Request> {
  operations.filter_map(operation => if operation is :request(request) { request } else { none })
}

// For each time, the runs that have been requested by the end of it.
fn World.runs_by_time(self) -> List<List<Run>> {
  var runs = List<Run>()
  @timeline.map(operations => {
    for request in requests_in(operations) {
      runs.push(Run { mission: request.mission, number: runs.size })
    }

    copy runs
  })
}

pub fn World.new(seed: u64) -> World {
  var rng = random.new(seed)
  var world = World { script: Script.new(defaults) }

  var scopes = List<ScopeId>()
  for _ in 0..=rng.below(4) {
    scope = random_scope(edit rng)
    scopes.push(world.script.add_scope(scope))
    world.scopes.push(scope)
  }

  var routines = List<RoutineId>()
  for _ in 0..=rng.below(4) {
    steps = random_steps(edit rng, scopes, routines)
    routines.push(world.script.add_routine(steps))
    world.routines.push(steps)
  }

  world.timeline = List.filled(1 + rng.below(80), List<Operation>())
  for _ in 0..3 {
    steps = random_steps(edit rng, scopes, routines)
    mission = world.script.add_mission("", steps)
    world.missions.push(steps)
    for _ in 0..=rng.below(3) {
      request = Request { mission, urgency: rng.below(5), origin: random_point(edit rng) }
      world.timeline[rng.below(world.timeline.size)].push(:request(request))
    }
  }

  world
}

// Puts an operation anywhere among the others of its time, except that a control follows the
// requests, since it may be for one of them. So each kind can be added to a world in any order.
fn World.mix_in(edit self, time: Int, operation: Operation, edit rng: Rng) {
  edit operations = @timeline[time]
  var earliest = 0
  if operation is :control(_, _)
      and operations.find_last_where(other => other is :request(_)) is some(at) {
    earliest = at + 1
  }

  operations.insert(earliest + rng.below(operations.size - earliest + 1), operation)
}

// Most of the controls are for one of the latest runs, which are the likeliest not to be over.
pub fn World.add_controls(edit self, edit rng: Rng) {
  rarity = 1 + rng.below(8)
  runs_by_time = @runs_by_time()
  for time, runs in runs_by_time {
    if runs.is_empty() or rng.below(rarity) > 0 { continue }
    for _ in 0..=rng.below(3) {
      choices = runs.last_items(if rng.below(3) == 0 { runs.size } else { 3 })
      run = choices[rng.below(choices.size)]
      @mix_in(time, :control(random_control(edit rng), run), edit rng)
    }
  }

  // Half of the flights end with no run held.
  if rng.below(2) == 0 {
    end = @timeline.size - 1
    var runs = copy runs_by_time[end]
    rng.shuffle(edit runs)
    for run in runs { @timeline[end].push(:control(:release, run)) }
  }
}

pub fn World.add_shifts(edit self, edit rng: Rng) {
  for time, runs in @runs_by_time() {
    for run in runs {
      while rng.below(8) == 0 {
        @mix_in(time, :control(:shift(random_point(edit rng)), run), edit rng)
      }
    }
  }
}

// Reports are tried whatever the latest event is, and sometimes twice, so most of them are refused.
pub fn World.add_reports(edit self, edit rng: Rng) {
  rarity = 2 + rng.below(4)
  for time in 0..@timeline.size {
    for _ in 0..2 {
      if rng.below(rarity) == 0 { @mix_in(time, :report, edit rng) }
    }
  }
}

// Ten worlds, each without controls, then with all but shifts, then with those too, and then with
// reports as well.
pub fn variations(seed: u32) -> List<World> {
  var rng = random.new(u64(seed)), worlds = List<World>()
  for variation in 0..10 {
    var world = World.new(u64(seed) * 10 + u64(variation))
    worlds.push(world)
    world.add_controls(edit rng)
    worlds.push(world)
    world.add_shifts(edit rng)
    worlds.push(world)
    world.add_reports(edit rng)
    worlds.push(world)
  }

  worlds
}

// Returns what each call of `next` gave, until the timeline has ended and the machine is idle.
pub fn World.fly(self) -> List<Event?> {
  var machine = Machine.new(@script), events = List<Event?>()
  while events.size < @timeline.size or events[events.size - 1] is not none {
    for operation in @operations_at(events.size) { operation.try_on(edit machine) }
    events.push(machine.next())
  }

  events
}

pub fn random_control(edit rng: Rng) -> Control {
  match rng.below(8) {
    0 => :cancel
    1 | 2 => :hold
    3 | 4 => :release
    else => :set_urgency(rng.below(5))
  }
}

const opposites = [[Action.take_off, :land], [Action.start_camera, :stop_camera]]

fn random_scope(edit rng: Rng) -> Scope {
  var scope = Scope {
    name: "",
    entry: List.filled_by(random_size(edit rng), _ => random_action(edit rng)),
    exit: List.filled_by(random_size(edit rng), _ => random_action(edit rng)),
    settings: List.filled_by(random_size(edit rng), _ => random_setting(edit rng)),
  }

  // Only the counts have to match, so each opposite can go anywhere in either routine.
  for _ in 0..rng.below(3) {
    for action in opposites[rng.below(opposites.size)] {
      edit routine = if rng.below(2) == 0 { scope.entry } else { scope.exit }
      routine.insert(rng.below(routine.size + 1), action)
    }
  }

  scope
}

// Most lists are short, so that a flight has many switches.
fn random_size(edit rng: Rng) -> Size {
  if rng.below(8) == 0 { rng.below(12) } else { rng.below(4) }
}

fn random_steps(edit rng: Rng, scopes: [ScopeId], routines: [RoutineId]) -> List<Step> {
  List.filled_by(random_size(edit rng), _ => random_step(edit rng, scopes, routines))
}

fn random_step(edit rng: Rng, scopes: [ScopeId], routines: [RoutineId]) -> Step {
  routine = rng.choice(routines) else return :act(random_action(edit rng))
  match rng.below(7) {
    0 => :act(random_action(edit rng))
    1 => :call(routine)
    2 => :repeat(u32(rng.below(4)), random_point(edit rng), routine)
    else =>
      :inside(List.filled_by(random_size(edit rng), _ => scopes[rng.below(scopes.size)]), routine)
  }
}

fn random_action(edit rng: Rng) -> Action {
  match rng.below(3) {
    0 => :swap_battery
    1 => :fly_to(random_point(edit rng))
    else => :photograph(random_point(edit rng))
  }
}

fn random_setting(edit rng: Rng) -> Setting {
  value = u8(rng.below(3))
  match rng.below(4) {
    0 => :height(value)
    1 => :speed(value)
    2 => :zoom(value)
    else => :band(missions.Band.all[value])
  }
}

fn random_point(edit rng: Rng) -> Point {
  Point { east: i32(rng.below(200) - 100), north: i32(rng.below(200) - 100) }
}
