# missions

This package lets you interrupt a survey drone's mission and resume it properly. When a crop survey
has to stop for a closer look or a battery change, the package works out the commands that take the
drone to the urgent mission and back. The survey then goes on where it stopped, with its height and
camera set as they were. The package does no input or output. You pass its commands to your own
drone, or to the simulated one that comes with it.

Add it to your program with `stet add PATH local/missions`.

## Flying and interrupting a survey

You describe the work in a `Script`, which holds three kinds of thing:
- A **scope** is a state that the drone has to be in for a while, such as flying or being zoomed in.
  Its **entry** is the list of actions that gets the drone there, and its **exit** is the list that
  undoes that. It can also set the height, speed, zoom or band for as long as it's open.
- A **routine** is a list of steps. A step takes an action, or it calls an earlier routine, either
  once, repeatedly along a line, or inside some scopes.
- A **mission** is a list of steps that has a name and can be requested.

You give the script to a `Machine`, and request missions from it. Each request makes a **run**,
which is one flight of that mission, with its points measured from the origin that you give. The
machine flies the most urgent run first, and equally urgent ones in the order of their requests. A
run that's interrupted is **suspended**, and keeps its place in that order.

This program requests a closer look just after a survey's first photo:

```stet
import local/missions { Drone, Machine, Point, Scope, Script }

fn main() {
  var script = Script.new()
  flight = script.add_scope(Scope {
    name: "flight",
    entry: [:take_off, :start_camera],
    exit: [:stop_camera, :fly_to(Point {}), :land],
  })

  high = script.add_scope(Scope { name: "high", settings: [:height(60)] })
  zoomed = script.add_scope(Scope { name: "zoomed", settings: [:zoom(4)] })

  photo = script.add_routine([:act(:photograph(Point {}))])
  row = script.add_routine([:repeat(2, Point { east: 50 }, photo)])
  survey = script.add_mission("survey", [:inside([flight, high], row)])
  closer_look = script.add_mission("closer look", [:inside([flight, zoomed], photo)])

  var drone = Drone.new(full_charge: 1000, settings: script.defaults)
  var machine = Machine.new(script)
  machine.request(survey)
  while machine.next_command() is some(command) {
    Console.print("{command}")
    drone.obey(command)
    if command == :act(:photograph(Point {})) {
      machine.request(closer_look, urgency: 1, origin: Point { east: 3, north: 4 })
    }
  }
}
```

It prints these commands:

```text
take off
start camera
height 60 m
photograph (0, 0)
height 30 m
zoom 4x
photograph (3, 4)
zoom 1x
height 60 m
photograph (50, 0)
height 30 m
stop camera
fly to (0, 0)
land
```

The machine suspends the survey and **switches** to the closer look, by exiting `high` and entering
`zoomed`. Both missions are inside `flight`, so the drone stays in the air. Afterward the machine
switches back, and resumes the survey. Two missions only share a scope if they reach it through the
same scopes in the same order. An interruption always waits for an entry or exit that has begun.

`machine.next_command()` returns none when there's nothing left to fly, and every scope has been
exited. To follow what's happening, call `machine.next()` instead. It returns **events**, which are
the commands and also **news**, such as that a scope was entered or that a run has finished.
`machine.describe(event)` words an event for a log, and `machine.settings()` returns the settings
that the commands so far add up to. demo/main.stet prints such a log, and you can try it with
`stet run demo/main.stet`.

## Changing a run

`request` returns the run. Between any two events, you can change it with one of five **controls**:

| Control | What it does |
|-|-|
| `machine.cancel(run)` | Ends the run. It's announced as canceled, and never as finished. |
| `machine.hold(run)` | Keeps the run from starting or resuming, and suspends it if it's running and has more to do. |
| `machine.release(run)` | Lets a held run go on where it stopped. |
| `machine.set_urgency(run, urgency)` | Has the run interrupt, or give way, by a new urgency. |
| `machine.shift(run, offset)` | Adds a `Point` to every point that the run's own steps send from now on. Shifts add up. |

`machine.runs()` lists the runs that the controls would accept. It gives each one's urgency, whether
it's held, and whether it's unstarted, running or suspended.

To stay down for rain, hold every run, and the drone exits all its scopes. A run that's released or
given a different urgency goes behind its equals, even if it's running. If a survey is off the crop
rows, shift it. It keeps its place and stays held if it was, and the drone still flies to the same
home, because the points in entries and exits never move.

## When the battery runs low

The machine assumes that each command is done before you ask for the next. If an action of a run's
own steps wasn't, **report** it by calling `machine.report_not_done()` before you ask for the next
event. Otherwise it counts as done, and the run can finish without it.

The drone will take a photo that leaves it too little charge to get home, so check before each photo
or flight. If it would leave too little, report it instead of obeying it, and request an urgent
battery change. That mission opens no scope, so the switch to it brings the drone home. This program
takes 20 rows of 30 photos, 20 m apart, on a battery that's good for 4,000 m:

```stet
import local/missions { Drone, Machine, Point, Scope, Script }

const home = Point {}
const full_charge = 4000

// The drone uses one unit of charge for each meter of a leg, rounded up.
fn leg(from: Point, to: Point) -> F64 {
  east = F64(to.east) - F64(from.east)
  north = F64(to.north) - F64(from.north)
  (east * east + north * north).sqrt().ceil()
}

fn can_visit_and_get_home(from: Point, place: Point, charge: u32) -> Bool {
  leg(from, place) + leg(place, home) <= F64(charge)
}

fn main() {
  var script = Script.new()
  flight = script.add_scope(Scope {
    name: "flight",
    entry: [:take_off, :start_camera],
    exit: [:stop_camera, :fly_to(home), :land],
  })

  photo = script.add_routine([:act(:photograph(Point {}))])
  row = script.add_routine([:repeat(30, Point { east: 20 }, photo)])
  field = script.add_routine([:repeat(20, Point { north: 20 }, row)])
  survey = script.add_mission("survey", [:inside([flight], field)])
  battery_change = script.add_mission("battery change", [:act(:swap_battery)])

  var drone = Drone.new(full_charge, settings: script.defaults)
  var machine = Machine.new(script)
  machine.request(survey)
  while machine.next_command() is some(command) {
    if command is :act(:photograph(place) | :fly_to(place))
        and not can_visit_and_get_home(drone.place, place, drone.charge) {
      if can_visit_and_get_home(home, place, full_charge) {
        Console.print("changing the battery before {place}")
        machine.report_not_done()
        machine.request(battery_change, urgency: 1)
      } else {
        Console.print("skipping {place}, which is too far even for a full battery")
      }
    } else {
      drone.obey(command)
    }
  }

  Console.print("{drone.photos.size} photos taken")
  if not drone.is_flying { Console.print("landed at {drone.place}") }
}
```

```text
changing the battery before (260, 60)
changing the battery before (260, 120)
changing the battery before (220, 180)
changing the battery before (180, 240)
changing the battery before (100, 300)
changing the battery before (0, 360)
600 photos taken
landed at (0, 0)
```

After a report, the run goes on as if the action had never been sent. So it's suspended if it's held
or outranked, even if that was its last action. Unless you cancel the run, the action comes back in
the same scopes and settings, moved by any shifts since. Requests and controls may come before or
after the report. Reporting has three limits:
- An action in an entry or exit can't be reported, so you have to keep enough charge for those. The
  program above allows for an exit that flies straight home, and for no other flight in a scope.
- A point that a full battery can't reach comes back for as long as you report it. The program above
  gives up on such a point by not reporting it. You could cancel the run instead.
- The battery change has to be more urgent than the run, or the action comes straight back.

## Rules for a script

**Only a scope may take off, land, or start or stop the camera,** because a switch undoes and redoes
nothing but scopes. Steps may fly, photograph and swap the battery. A scope's entry and exit
together need as many take-offs as landings, and as many camera starts as stops. Only the counts
matter, so a scope may land on entry and take off on exit, or do both in its entry.

**An entry or exit that lands should first fly to where it's to land.** Otherwise it lands wherever
a shift or an interruption has left the drone, since a flight in a step is shifted, and isn't flown
again on resuming. A stop on a pad is
`Scope { name: "pad", entry: [:fly_to(pad), :land], exit: [:take_off] }`.

**The defaults are never sent at the start.** They're the settings outside every scope, which you
can choose with `Script.new(Settings { height: 60 })`. The machine only sends changes, so a drone
that starts at its own 30 m photographs there, although `machine.settings()` says 60 m. Give the
simulated drone `script.defaults`, as the programs above do, and set a real drone's height, speed,
zoom and band from them before the first command.

## What's refused

The script's three `add_` calls, `request`, the controls and `report_not_done` can fail with a
`Refusal`. A refused call changes nothing, and uses up no id. If several steps are at fault, the
first of them gives the reason.

| Refusal | Why |
|-|-|
| `:needs_scope` | A step takes off, lands, or starts or stops the camera. |
| `:unbalanced_scope` | The scope doesn't leave flight and the camera as it found them. |
| `:too_far` | The offsets could pass 2,147,483,647 m. They're added up without their signs, so some that would cancel out are refused. A shift is judged as a request for the whole mission at the shifted origin. |
| `:unknown_id` | An id is out of range for the script. |
| `:unknown_run` | The run has been canceled or announced as finished, or this machine never returned it. |
| `:no_action` | The latest event isn't an action of a run's own steps, or it has been reported already, or that run has been canceled since. |

An id from another script isn't caught when it's in range, and names whatever has that number in
this one. Nor is another machine's run, if both its number and its mission match one here.

The simulated drone's `obey` fails with a `Fault` if the command is impossible, such as a photo with
the camera off or a flight that it hasn't the charge for.

The package panics if a script outgrows its 32-bit ids, if a machine reaches 2^32 nestings of scopes
or 2^63 requests and controls, or if `describe` is given an id that isn't in the script.

NOTES.md has the finer rules.

## What it costs

A switch costs only the scopes that differ. Switching there and back takes about 0.2 µs with one
such scope in each mission, even if they share a million others, and about 60 µs with a thousand. A
switch is planned in full when it begins, so one that's interrupted has paid a little for scopes
that it never reached. A control takes 1 to 2 µs among a million runs, and a report about 10 ns.
bench/main.stet times switches, shifts and reports on your own computer.

A waiting run takes about 200 bytes and its saved calls, until it's over. Two things can take far
more memory:
- `Machine.new` pays for each call and scope that each mission begins in, even if they all begin in
  the same ones. For 8,000 missions that begin 8,000 deep, it takes 1.5 s and 1.3 GB.
- A machine keeps about 50 bytes for each different nesting of scopes that it has ever reached. Just
  22 routines that each call the one before in two different scopes come to 420 MB.

## What's proved, and what's only tested

These are proved for any script, with any requests, controls and reports at any times. proved.stet
and observer.stet state them exactly.
- Each scope's entries and exits alternate, and the innermost is exited first. Each entry and exit
  is sent whole, and no shift moves its points.
- A switch leaves shared scopes alone, and only the most urgent run that isn't held starts or
  resumes.
- At every action, the drone has been sent the settings that the open scopes call for.
- A run resumes with the scopes and settings that it was suspended with. Flight and the camera are
  as they were too, so long as the drone has refused no command except for its charge.
- A run takes no action of its own while it's held or after it's canceled. When there's no next
  event, every scope has been exited, and each run is held or has been announced as over just once.
- A run's own points are measured from its origin plus the sum of its shifts.
- A reported action is its run's next, in the same scopes and settings, and the run doesn't finish
  before it.

It's also proved that a `Refusal` comes in just the cases above and changes nothing, and that an
accepted mission can't fail in flight on an offset or an id. The simulated drone is proved to refuse
just what its state or its charge rules out, and to use each leg's length in charge.

**No proof says that a mission follows its steps.** These are only tested:
- A mission takes the actions and opens the scopes that its steps name, with none lost, repeated or
  moved, and then ends. An entry or exit sends just the settings that it changes, and the list of
  runs is right. Random flights are compared, event for event, with a slow, plain machine.
- Shifts change nothing in the events but the points that they move.
- If a new drone can fly each mission alone, then it only refuses a command for its charge, however
  they interrupt one another.
- Switches, shifts and reports don't become ten times slower with many shared scopes, saved calls or
  other runs, and nothing is kept of a run that's over.
- Each refusal and fault gives the right reason, events and failures have the right words, and the
  programs on this page print what's shown.
