# missions

A continuation machine for a survey drone. Missions nest scopes, each with an entry routine, an exit
routine and temporary settings. When a more urgent mission arrives, the machine saves the running
one, exits the scopes that only it needs, and enters those that only the new one needs. Afterward it
switches back, and the first mission goes on with the settings that it had.

Add the package with `stet add PATH local/missions`.

```stet
import local/missions { Drone, Machine, Point, Scope, Script }

fn main() {
  var script = Script.new()
  flight = script.add_scope(Scope {
    name: "flight",
    entry: [:take_off, :start_camera],
    exit: [:stop_camera, :land],
  })

  high = script.add_scope(Scope { name: "high", settings: [:height(60)] })
  zoomed = script.add_scope(Scope { name: "zoomed", settings: [:zoom(4)] })

  photo = script.add_routine([:act(:photograph(Point {}))])
  row = script.add_routine([:repeat(2, Point { east: 50 }, photo)])
  survey = script.add_mission("survey", [:inside([flight, high], row)])
  closer_look = script.add_mission("closer look", [:inside([flight, zoomed], photo)])

  var machine = Machine.new(script), drone = Drone.new(full_charge: 1000)
  machine.request(survey)
  while machine.next_command() is some(command) {
    Console.print("{command}")
    drone.obey(command)
    if command == :act(:photograph(Point {})) {
      machine.request(closer_look, urgency: 1, origin: Point { east: 3, north: 4 })
    }
  }
}
```

Both missions are inside `flight`, so the drone stays in the air while they switch:

```text
take off
start camera
height 60 m
photograph (0, 0)
height 30 m
zoom 4x
photograph (3, 4)
zoom 1x
height 60 m
photograph (50, 0)
height 30 m
stop camera
land
```

demo/main.stet adds a battery change. Try it with `stet build demo/main.stet -o tmp/demo && tmp/demo`.

## The calls

| Call | What it does |
|-|-|
| `Script.new(defaults)` | Starts a script. If you give default settings, give the drone the same ones. |
| `script.add_scope(scope)` | Adds a scope. Its settings can be height, speed, zoom and band. |
| `script.add_routine(steps)` | Adds steps for others to call: `:act`, `:call`, `:inside` and `:repeat`. |
| `script.add_mission(name, steps)` | Adds steps that can be requested. |
| `machine.request(mission, urgency, origin)` | Queues a mission, with its points measured from `origin`. It interrupts one of lower urgency. |
| `machine.next()` | Returns the next command, or news of a scope or a mission. It's none when all is done. |
| `machine.next_command()` | Does the same, and skips the news. |
| `machine.describe(event)` | Words an event for a log. |
| `machine.settings()` | Returns the settings that the commands so far have left the drone with. |
| `drone.obey(command)` | Simulates a command, or fails if it's impossible, such as a photo with the camera off. |

The machine does no input or output, and assumes that each command is done before you ask for the
next. Two missions share a scope if they reach it through the same scopes in the same order.
NOTES.md has the finer rules.

## What a switch costs

A stack of any depth is saved as one frame, and each mission's first scopes are worked out when the
machine is made. So a switch never visits a shared scope. bench/main.stet measured these times for
an interruption and the resumption after it, on a noisy computer:

| Shared scopes | Other scopes in each mission | There and back |
|-:|-:|-:|
| 1 | 1 | 90 to 165 ns |
| 1,000,000 | 1 | 100 to 165 ns |
| 1 | 1,000 | 40 to 75 µs |

A machine keeps a small record of each different nesting of scopes that it has reached, for as long
as it lives. Flying the same missions again adds none.

## What's proved, and what's tested

Proved:
- Given two places in the tree of scopes, the search finds their deepest shared ancestor and the way
  down from it, and its loop runs once for each scope that differs.
- A request only changes the queue. While an entry or exit is under way, no mission starts, stops or
  advances, however urgent it is.
- When an entry or exit ends, the machine's settings are those that the tree has for the scopes that
  are then open. Building the tree from a script is only tested.
- A refused request doesn't change the machine, and a refused command doesn't change the drone.

The rest is tested, on random scripts and interruptions: that entries and exits alternate, that a
switch runs whole routines and leaves shared scopes alone, that a resumed mission has its old
settings, and that no action is lost, repeated or moved. Every event is compared with a slow, plain
machine's. The cost of a whole switch is only timed, by test/switch_cost.sh. Indexes and arithmetic
that the compiler can't prove safe are checked at run time.
