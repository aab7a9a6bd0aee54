// Times the machine, and exits with 1 if a switch pays for more than the scopes that differ, or a
// shift or a report for the depth or number of runs.
import missions { Machine, MissionId, Point, RoutineId, Run, Scope, ScopeId, Script }

// A switch that visited every shared scope or other mission would be hundreds of times slower, so
// this can leave plenty of room for a noisy computer.
const allowed_slowdown = 10.0

// The scopes of the two missions that switch, and the less urgent runs that take no part.
data Load { shared: Size = 1, own: Size = 1, queued: Size = 0, suspended: Size = 0 }

Load is Shown {
  fn text(self) -> Text {
    "{@shared} shared scopes, {@own} more in each mission, {@queued} queued, {@suspended} suspended"
  }
}

// Each scope is opened by a call that has more to do afterward, so the stack is as deep as the
// scopes.
fn nest(edit script: Script, scopes: [ScopeId], body: RoutineId) -> RoutineId {
  var routine = body
  for scope in reverse scopes {
    routine = script.add_routine([:inside([scope], routine), :act(:fly_to(Point {}))])
  }

  routine
}

fn add_scopes(edit script: Script, count: Size, height: u16) -> List<ScopeId> {
  scope = Scope {
    name: "",
    entry: [:start_camera],
    exit: [:stop_camera],
    settings: [:height(height)],
  }

  List.filled_by(count, _ => script.add_scope(scope))
}

fn run_until_mission_has_control(edit machine: Machine) {
  while machine.next() is some(event) and event is not :started(_) | :resumed(_) {}
}

fn fly_to_first_photo(edit machine: Machine, mission: MissionId, urgency: Int) -> ignorable Run {
  run = machine.request(mission, urgency)
  while machine.next_command() is some(command) and command is not :act(:photograph(_)) {}
  run
}

fn interrupt_and_resume(edit machine: Machine, interruption: MissionId) {
  machine.request(interruption, urgency: 1)
  run_until_mission_has_control(edit machine)
  run_until_mission_has_control(edit machine)
}

// Switches to a suspended run and back by the controls. Those that are used after each event of the
// first switch leave it heading the same way, so they mustn't have it planned again.
fn take_turns(edit machine: Machine, other: Run) {
  machine.set_urgency(other, 1)
  while machine.next() is some(event) and event is not :started(_) | :resumed(_) {
    machine.hold(other)
    machine.release(other)
  }

  machine.set_urgency(other, -1)
  machine.cancel(machine.request(other.mission, urgency: -1))
  run_until_mission_has_control(edit machine)
}

// The best times, in nanoseconds.
data Times {
  // For a switch and the one back: for an interruption, and by the controls.
  interrupted: F64,
  controlled: F64,
  // For shifting a running and a waiting run.
  shifted: F64,
  // For reporting an action as not done, and sending it again.
  reported: F64,
}

// Times switches, shifts and reports under the load, and prints the times too.
fn time_operations(load: Load) -> Times {
  var script = Script.new()
  shared = add_scopes(edit script, load.shared, 20)
  high = add_scopes(edit script, load.own, 40)
  low = add_scopes(edit script, load.own, 5)
  photo = script.add_routine([:act(:photograph(Point {}))])
  deep_photo = nest(edit script, shared + high, photo)

  // The survey acts first, or its stack would be built ahead of time and there'd be none to save.
  survey = script.add_mission("survey", [:act(:swap_battery), :call(deep_photo)])
  look = script.add_mission("look", [:inside(shared + low, photo)])

  var machine = Machine.new(script)
  for urgency in -load.suspended..0 { fly_to_first_photo(edit machine, survey, urgency) }
  for _ in 0..load.queued { machine.request(look, urgency: -1) }
  running = fly_to_first_photo(edit machine, survey, 0)

  reported = best_time(() => {
    machine.report_not_done()
    _ = machine.next()
  })

  interrupted = best_time(() => interrupt_and_resume(edit machine, look))
  other = machine.request(look, urgency: -1)
  controlled = best_time(() => take_turns(edit machine, other))
  shifted = best_time(() => {
    for run in [running, other] { machine.shift(run, Point { east: 1 }) }
  })

  while machine.next() is not none {}
  Console.print(
    "{load}: {interrupted.to_fixed(0)} ns there and back, {controlled.to_fixed(0)} ns by the controls"
  )
  Console.print("  {shifted.to_fixed(0)} ns for two shifts, {reported.to_fixed(0)} ns for a report")
  Times { interrupted, controlled, shifted, reported }
}

fn best_time<E>(work: fn() fails E) -> F64 fails E {
  var best = F64.infinity()

  // Rounds are short, so that some of them run undisturbed on a busy computer.
  deadline = Clock.monotonic() + 200ms
  while Clock.monotonic() < deadline or not best.is_finite() {
    start = Clock.monotonic()
    var count = 0
    while Clock.monotonic() - start < 1ms or count == 0 {
      for _ in 0..100 { work() }
      count += 100
    }

    best = min(best, nanoseconds_since(start) / F64(count))
  }

  best
}

fn time_survey(scopes_per_photo: Size) {
  var script = Script.new()
  scopes = add_scopes(edit script, scopes_per_photo, 5)
  photo = script.add_routine([:act(:photograph(Point {}))])
  stop = script.add_routine([:inside(scopes, photo)])
  row = script.add_routine([:repeat(2000, Point { east: 1 }, stop)])
  survey = script.add_mission("survey", [:repeat(2000, Point { north: 1 }, row)])

  var machine = Machine.new(script), events = 0
  machine.request(survey)
  start = Clock.monotonic()
  while machine.next() is not none { events += 1 }
  each_event = nanoseconds_since(start) / F64(events)
  Console.print(
    "4 million photos, each in {scopes_per_photo} scopes: {each_event.to_fixed(1)} ns an event"
  )
}

fn nanoseconds_since(start: MonotonicTime) -> F64 {
  (Clock.monotonic() - start).float_seconds() * 1e9
}

fn main() -> u8 {
  time_survey(0)
  time_survey(2)

  smallest = time_operations(Load {})
  loads = [
    Load { shared: 1_000_000 },
    Load { own: 1000 },
    Load { own: 20_000 },
    Load { queued: 100_000 },
    Load { suspended: 100_000 },
  ]

  for load in loads {
    times = time_operations(load)
    allowed = F64(load.own) * allowed_slowdown
    if times.interrupted > smallest.interrupted * allowed
        or times.controlled > smallest.controlled * allowed {
      Log.line("a switch is paying for more than the scopes that differ, with {load}")
      return 1
    }

    if times.shifted > smallest.shifted * allowed_slowdown {
      Log.line("a shift is paying for saved calls or other runs, with {load}")
      return 1
    }

    if times.reported > smallest.reported * allowed_slowdown {
      Log.line("a report is paying for saved calls or other runs, with {load}")
      return 1
    }
  }

  0
}
