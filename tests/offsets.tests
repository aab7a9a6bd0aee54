// The check on offsets, near the largest coordinate, where a slip in it would panic in flight.
import missions { Machine, Point, Run, Scope, Script, Step }
import ./worlds { World }

const largest = 2_147_483_647

table Heading | east: Int | north: Int {
  eastward    | 1         | 0
  westward    | -1        | 0
  northward   | 0         | 1
  southward   | 0         | -1
}

fn Heading.at(self, meters: Int) -> Point {
  Point { east: i32(@east * meters), north: i32(@north * meters) }
}

test "every kind of step counts toward the limit, wherever it is and whichever way it goes" {
  heading = each(Heading.all)
  var script = Script.new()
  scope = script.add_scope(Scope { name: "" })
  far = script.add_routine([:act(:photograph(heading.at(10)))])
  near = script.add_routine([:act(:photograph(heading.at(4)))])
  step: Step = each(
    :act(:fly_to(heading.at(10))),
    :act(:photograph(heading.at(10))),
    :call(far),
    :inside([scope], far),
    :repeat(1, heading.at(99), far),
    :repeat(3, heading.at(3), near),
  )

  var steps: List<Step> = [:act(:swap_battery), :act(:swap_battery)]
  steps.insert(each(0..=2), step)
  mission = script.add_mission("", steps)

  var machine = Machine.new(script), places = List<Point>()
  expect machine.request(mission, origin: heading.at(largest - 9)) fails :too_far
  machine.request(mission, origin: heading.at(largest - 10))
  while machine.next_command() is some(command) {
    if command is :act(:fly_to(place) | :photograph(place)) { places.push(place) }
  }

  expect places.last() == heading.at(largest)
}

// A machine that has sent the first of two photos, at 0 and 10 m.
fn halfway(heading: Heading) -> (Machine, Run) {
  var script = Script.new()
  photo = script.add_routine([:act(:photograph(Point {}))])
  row = script.add_mission("", [:repeat(2, heading.at(10), photo)])

  var machine = Machine.new(script)
  run = machine.request(row)
  _ = machine.next_command()
  (machine, run)
}

test "shifts may add up to the largest coordinate, and no further" {
  heading = each(Heading.all)
  var (machine, run) = halfway(heading)
  machine.shift(run, heading.at(largest - 11))
  machine.shift(run, heading.at(1))
  machine.shift(run, Point {})
  expect machine.shift(run, heading.at(each(1, 11, largest))) fails :too_far
  expect machine.next_command() == :act(:photograph(heading.at(largest)))
}

test "the longest shifts cancel out, however many there are" {
  heading = each(Heading.eastward, :northward)
  var (machine, run) = halfway(heading)
  machine.shift(run, heading.at(100))
  for _ in 0..5 {
    machine.shift(run, heading.at(-largest - 1))
    machine.shift(run, heading.at(largest))
  }

  expect machine.next_command() == :act(:photograph(heading.at(105)))
}

fn longer_axis(point: Point) -> Int { max(Int(point.east).abs(), Int(point.north).abs()) }

// The rule in NOTES.md, worked out from the steps.
fn reach(world: World, steps: [Step]) -> Int {
  reaches = steps.map(step => match step {
    :act(:fly_to(point) | :photograph(point)) => longer_axis(point)
    :act(_) => 0
    :call(routine) | :inside(_, routine) => reach(world, world.routines[Int(routine)])
    :repeat(times, stride, routine) =>
      reach(world, world.routines[Int(routine)]) + longer_axis(stride) * max(Int(times) - 1, 0)
  })

  reaches.max() else 0
}

test "random missions fly from the furthest origin that the rule allows, and no further" (
  seed: u32,
  heading: Heading,
) {
  var world = World.new(u64(seed))
  var machine = Machine.new(world.script)
  room = world.missions.map(steps => largest - reach(world, steps))
  for edit operations in world.timeline {
    for edit operation in operations {
      :request(request) = edit operation else continue
      meters = room[Int(request.mission)]
      request.origin = heading.at(meters)
      if meters < largest {
        expect machine.request(request.mission, origin: heading.at(meters + 1)) fails :too_far
      }
    }
  }

  expect world.fly().count(event => event is some(:finished(_))) == world.requests().size
}
