# missions

A continuation machine for a survey drone. Missions nest scopes, each with an entry routine, an exit
routine and temporary settings. When a more urgent mission arrives, the machine saves the running
one, exits the scopes that only it needs, and enters those that only the new one needs. Afterward it
switches back, and the first mission goes on with the settings that it had.

Add the package with `stet add PATH local/missions`.

```stet
import local/missions { Drone, Machine, Point, Scope, Script }

fn main() {
  var script = Script.new()
  flight = script.add_scope(Scope {
    name: "flight",
    entry: [:take_off, :start_camera],
    exit: [:stop_camera, :fly_to(Point {}), :land],
  })

  high = script.add_scope(Scope { name: "high", settings: [:height(60)] })
  zoomed = script.add_scope(Scope { name: "zoomed", settings: [:zoom(4)] })

  photo = script.add_routine([:act(:photograph(Point {}))])
  row = script.add_routine([:repeat(2, Point { east: 50 }, photo)])
  survey = script.add_mission("survey", [:inside([flight, high], row)])
  closer_look = script.add_mission("closer look", [:inside([flight, zoomed], photo)])

  var drone = Drone.new(full_charge: 1000, settings: script.defaults)
  var machine = Machine.new(script)
  machine.request(survey)
  while machine.next_command() is some(command) {
    Console.print("{command}")
    drone.obey(command)
    if command == :act(:photograph(Point {})) {
      machine.request(closer_look, urgency: 1, origin: Point { east: 3, north: 4 })
    }
  }
}
```

Both missions are inside `flight`, so the drone stays in the air while they switch:

```text
take off
start camera
height 60 m
photograph (0, 0)
height 30 m
zoom 4x
photograph (3, 4)
zoom 1x
height 60 m
photograph (50, 0)
height 30 m
stop camera
fly to (0, 0)
land
```

demo/main.stet adds a battery change. Try it with `stet build demo/main.stet -o tmp/demo && tmp/demo`.

## The calls

| Call | What it does |
|-|-|
| `Script.new(defaults)` | Starts a script, with the settings that hold outside every scope. |
| `script.add_scope(scope)` | Adds a scope. Its settings can be height, speed, zoom and band. |
| `script.add_routine(steps)` | Adds steps for others to call: `:act`, `:call`, `:inside` and `:repeat`. |
| `script.add_mission(name, steps)` | Adds steps that can be requested. |
| `machine.request(mission, urgency, origin)` | Queues a mission, with its points measured from `origin`. It interrupts one of lower urgency. |
| `machine.cancel(run)` | Ends the run that a request returned. It's reported as canceled, and never as finished. |
| `machine.hold(run)` | Keeps a run from starting or resuming, and suspends it if it's running and has more to do. |
| `machine.release(run)` | Lets a held run go on where it stopped. |
| `machine.set_urgency(run, urgency)` | Has a run interrupt, or give way, by a new urgency. |
| `machine.shift(run, offset)` | Adds a `Point` to every point that the run's own steps send from now on. Shifts add up. |
| `machine.runs()` | Lists the runs that those five controls can be used on. Each has its urgency, whether it's held, and whether it's unstarted, running or suspended. |
| `machine.report_not_done()` | Says that the latest event, an action of a run's own steps, wasn't done. It becomes that run's next action. |
| `machine.next()` | Returns the next command, or news of a scope or a mission. It's none when every run is over or held, and every scope has been exited. |
| `machine.next_command()` | Does the same, and skips the news. |
| `machine.describe(event)` | Words an event for a log. |
| `machine.settings()` | Returns the settings that the commands so far have left the drone with. |
| `drone.obey(command)` | Simulates a command, or fails if it's impossible, such as a photo with the camera off. |

The machine does no input or output, and assumes that each command is done before you ask for the
next, unless you report that it wasn't. Two missions share a scope if they reach it through the same
scopes in the same order. NOTES.md has the finer rules.

Requests, controls and the list can be used between any two events. To stay down for rain, hold
every run: the drone exits all its scopes, and waits for a release or a request. A run that's
released or given a different urgency goes behind the others of its urgency, even if it's running.

If a survey is off the crop rows, `machine.shift(run, Point { east: 2, north: -1 })` moves the rest
of it. The run keeps its place, and stays held if it was. Entry and exit routines keep their points,
so the drone flies to the same home.

Only a scope may take off, land, or start or stop the camera, because a switch undoes and redoes
nothing but scopes. Steps may fly, photograph and swap the battery. Taken together, a scope's two
routines need as many take-offs as landings, and as many camera starts as stops. Only the counts
matter, so a scope may land on entry and take off on exit, or do both in one routine.

**Any entry or exit routine that lands should first fly to where it's to land,** since a flight in a
step is shifted, and isn't flown again on resuming. `flight` does so above, and a stop on a pad is
`Scope { name: "pad", entry: [:fly_to(pad), :land], exit: [:take_off] }`. A routine that only lands
does so wherever a shift or an interruption has left the drone.

**The defaults are never sent at the start.** The machine takes it that the drone has them, and only
sends changes. A drone that starts at its own 30 m photographs there, although the script and
`machine.settings()` say 60 m. So start it with `settings: script.defaults`.

Set a real drone's height, speed, zoom and band from `script.defaults` before the first command.

The three `add_` calls, `request`, the controls and `report_not_done` fail with a `Refusal`. That
changes nothing, and uses up no id.

| Refusal | Why |
|-|-|
| `:needs_scope` | A step takes off, lands, or starts or stops the camera. |
| `:unbalanced_scope` | The scope doesn't leave flight and the camera as it found them. |
| `:too_far` | The offsets could pass 2,147,483,647 m. A shift is judged as a request for the whole mission at the shifted origin. |
| `:unknown_id` | An id is out of range for the script. |
| `:unknown_run` | The run has been canceled or reported finished, or this machine never returned it. |
| `:no_action` | The latest event isn't an action of a run's own steps, or it has been reported already, or the run has been canceled since. |

If several steps are at fault, the first of them gives the reason. An id from another script isn't
caught when it's in range, and names whatever has that number in this one. Nor is another
machine's run, if both its number and its mission match one here.

## When the battery runs low

The drone will take a photo that leaves it too little charge to get home, so check before each photo
or flight. If it would leave too little, call `report_not_done` instead of obeying it, and request an
urgent battery change. That mission opens no scope, so the switch to it brings the drone home. This
program takes 20 rows of 30 photos, 20 m apart, on a battery that's good for 4,000 m.

```stet
import local/missions { Drone, Machine, Point, Scope, Script }

const home = Point {}
const full_charge = 4000

// The drone uses one unit of charge for each meter of a leg, rounded up.
fn leg(from: Point, to: Point) -> F64 {
  east = F64(to.east) - F64(from.east)
  north = F64(to.north) - F64(from.north)
  (east * east + north * north).sqrt().ceil()
}

fn can_visit_and_get_home(from: Point, place: Point, charge: u32) -> Bool {
  leg(from, place) + leg(place, home) <= F64(charge)
}

fn main() {
  var script = Script.new()
  flight = script.add_scope(Scope {
    name: "flight",
    entry: [:take_off, :start_camera],
    exit: [:stop_camera, :fly_to(home), :land],
  })

  photo = script.add_routine([:act(:photograph(Point {}))])
  row = script.add_routine([:repeat(30, Point { east: 20 }, photo)])
  field = script.add_routine([:repeat(20, Point { north: 20 }, row)])
  survey = script.add_mission("survey", [:inside([flight], field)])
  battery_change = script.add_mission("battery change", [:act(:swap_battery)])

  var drone = Drone.new(full_charge, settings: script.defaults)
  var machine = Machine.new(script)
  machine.request(survey)
  while machine.next_command() is some(command) {
    if command is :act(:photograph(place) | :fly_to(place))
        and not can_visit_and_get_home(drone.place, place, drone.charge) {
      if can_visit_and_get_home(home, place, full_charge) {
        Console.print("changing the battery before {place}")
        machine.report_not_done()
        machine.request(battery_change, urgency: 1)
      } else {
        Console.print("skipping {place}, which is too far even for a full battery")
      }
    } else {
      drone.obey(command)
    }
  }

  Console.print("{drone.photos.size} photos taken")
  if not drone.is_flying { Console.print("landed at {drone.place}") }
}
```

```text
changing the battery before (260, 60)
changing the battery before (260, 120)
changing the battery before (220, 180)
changing the battery before (180, 240)
changing the battery before (100, 300)
changing the battery before (0, 360)
600 photos taken
landed at (0, 0)
```

The run goes on as if the action had never been sent. So it's suspended if it's held or outranked,
even if that was its last action. The action comes back in the same scopes and settings, moved by
all the shifts accepted by then, unless you cancel the run. Requests and controls may come before or
after the report.

It has these limits:
- **An action of an entry or exit routine can't be reported,** so always keep the charge for those.
- **A point that a full battery can't reach comes back for as long as you report it,** so the program
  above skips such a point. You could cancel the run instead.
- The battery change has to be more urgent than the run, or the action comes straight back.

## What a switch costs

A stack of any depth is saved without copying, and each mission's first scopes are worked out when
the machine is made. So a switch never visits a shared scope. bench/main.stet measured these times
for an interruption and the resumption after it, on a noisy computer:

| Shared scopes | Other scopes in each mission | Other missions, queued or suspended | There and back |
|-:|-:|-:|-:|
| 1 | 1 | 0 | 110 to 190 ns |
| 1,000,000 | 1 | 0 | 110 to 190 ns |
| 1 | 1,000 | 0 | 40 to 75 µs |
| 1 | 1 | 100,000 | 160 to 290 ns |

Each run has its own stack, so they can resume in any order at that cost. The runs are in a sorted
map. A control on one picked at random takes 0.1 to 0.2 µs among 1,000 runs, 1 to 2 µs among a
million, and 2 to 5 µs among ten million. A waiting run takes about 200 bytes and its saved calls.
Once it's reported over, the calls are freed and the rest is reused.

A shift only changes the run's origin, however deep its stack. On a run picked at random, it takes
about 30 ns among 1,000 runs, and 0.3 µs among five million.

Reporting an action and sending it again take about 10 to 15 ns, with a million saved calls or
100,000 other runs as with none.

A switch is planned in full when it begins, at about 3 ns for each scope that differs. One that's
interrupted has paid that for scopes that it never reached.

`Machine.new` takes time and memory for each call and scope that each mission begins in, even if
they all begin in the same ones. With 1,000 missions that begin 1,000 deep, that's 20 ms and 21 MB,
and with 8,000 of each it's 1.5 s and 1.3 GB.

A machine keeps about 50 bytes for each different nesting of scopes that it has reached, for as long
as it lives. Flying the same missions again adds none. But a short script can reach a great many: 22
routines that each call the one before in two different scopes come to 420 MB.

## What's proved, and what's tested

These are proved of the events from `next`, for any script and any requests, controls and reports
at any times. observer.stet and proved.stet state them.
- **Entries and exits alternate** for every scope, and the innermost is closed first. When `next`
  returns none, every scope has been exited.
- **Each run ends once.** When `next` returns none, each accepted run is still held, or has been
  reported over exactly once. One that has been canceled is never reported finished.
- **A run takes no action while it's held or after it's canceled.** Any action that's sent for it
  then is part of an entry or exit routine.
- **A run's own points move by the sum of its shifts.** Each is measured from the origin of the
  request, plus the shifts accepted for that run so far.
- **An action that's reported as not done comes back.** Its run doesn't finish before its next
  action, which is the same one, moved by the shifts since, and in the same scopes and settings.
- **A report is accepted exactly when** the latest event is an action of a run's own steps, it
  hasn't been reported already, and that run hasn't been canceled.
- **Shared scopes are left alone.** A switch only exits scopes that the most urgent mission doesn't
  share, and only enters those on the way down to that mission's. Held and canceled runs don't
  count, and an entry or exit that has begun isn't affected by a later request or control.
- **A resumed mission has the settings and the scopes that it was suspended with.**
- **It also has flight and the camera as they were.** So long as the drone has refused no command
  except for its charge, it's in the air or on the ground, with its camera on or off, just as when
  the mission was suspended.
- **Entry and exit routines are sent whole, and no shift moves their points.** News of an entry or
  exit follows all of its routine, in order, and a switch sends no other action.
- **The settings are the script's.** At every action and piece of news, the commands so far add up
  to the defaults, overridden by each open scope from the outside in. A scope counts as open during
  its own routines. `machine.settings()` always returns what the commands add up to.
- **Only the most urgent mission that isn't held starts or resumes.** Of those that tie, it's the
  one that has gone longest since it was requested, released or given a different urgency. One is
  only suspended if it's held, or for a mission that goes before it.

No proof says that a mission follows its steps. So apart from an action that's reported, it's only
tested which step comes next, how far its repeats have moved a point, which scopes it begins and
ends in, and whether it has more to do.

These are proved of single calls:
- While an entry or exit is under way, no mission starts, stops or advances. At any other time,
  cancellations are reported first, in order. After those, a running mission with more to do is
  suspended if it's held or outranked.
- A scope is accepted exactly when its routines have as many take-offs as landings, and as many
  camera starts as stops.
- A routine, mission or request is accepted exactly when its ids and offsets are in range, and no
  step takes off, lands, or starts or stops the camera. Offsets are added up without their signs,
  so some that would cancel out are refused.
- A control is accepted exactly when its run has the number and mission of one that this machine
  returned, which hasn't been canceled or reported finished. A shift also needs the whole mission's
  offsets to be in range from the new origin.
- An `add_` call, request, control or report that's refused changes nothing. An `add_` call that's
  accepted returns the id of what it added.
- A shift changes nothing in the machine but that run's origin, and never panics.
- A report only takes its run back by one action, and never panics.
- `next_command` returns the first command that `next` gives, and only returns none if `next` does.
- `Machine.new` and `next` never panic, so an accepted mission can't fail in flight on an offset or
  an id. That leaves out running out of memory, or having 2^32 nestings of scopes.
- The search for a shared ancestor finds the deepest, and its loop runs once for each scope that
  differs.
- The drone starts with the settings that it's given, no action changes one, and a photo records
  them. A refused command doesn't change the drone.
- The drone refuses an action exactly when being in the air or on the ground, its camera or its
  charge rules it out. A leg takes its length in charge, rounded up to a meter, and nothing else
  moves the drone or drains it.

These are only tested:
- That a mission takes the actions and opens the scopes that its steps name, with none lost,
  repeated or moved, leaving out those reported as not done, and that it ends. Also that an entry or
  exit sends just the settings that it changes, with no other values on the way. On random scripts,
  interruptions, controls and reports, every event is compared with a slow, plain machine's, and
  each run's actions with those that it sends alone.
- That apart from the shifted points, the events are exactly those without the shifts. Random
  flights are flown with and without them.
- The list of runs, which is compared with the plain machine's too.
- That nothing is kept of a run that has been reported over.
- That if a new drone can fly each mission alone, it only refuses a command for its charge, however
  they interrupt one another. Random scripts of such missions are flown on a drone, with and without
  controls.
- The cost of a whole switch. test/switch_cost.sh fails if the time for each scope that differs
  grows tenfold with many shared scopes, saved calls, scopes that differ, or queued or suspended
  missions. It times interruptions, and switches by the controls. It also fails if the time for a
  shift or a report grows tenfold.
- The words for events and failures, which reason a refusal gives, and which fault the drone gives
  when it refuses an action.

These are checked at run time, and panic: a script that outgrows its 32-bit ids, 2^63 requests and
controls, and an event given to `describe` with an id that isn't in the script.
