// Scripts that are longer and deeper than any random one.
import missions { Action, Command, Event, Machine, MissionId, Point, Scope, Script, Step }

// Too many for a 16-bit counter.
const many = 70_000

fn legs(north: i32) -> List<Action> {
  List.filled_by(many, east => Action.fly_to(Point { east: i32(east), north }))
}

fn remaining_commands(edit machine: Machine) -> List<Command> {
  var commands = List<Command>()
  while machine.next_command() is some(command) { commands.push(command) }
  commands
}

test "long routines are sent whole, although an urgent mission is waiting" {
  var script = Script.new()
  scope = script.add_scope(Scope { name: "", entry: legs(1), exit: legs(2) })
  body = script.add_routine(legs(3).map(leg => Step.act(leg)))
  survey = script.add_mission("", [:inside([scope], body)])
  recharge = script.add_mission("", [:act(:swap_battery)])

  var machine = Machine.new(script)
  machine.request(survey)
  expect machine.next_command() == :act(legs(1)[0])
  machine.request(recharge, urgency: 1)
  expected = legs(1)[1..] + legs(2) + [:swap_battery] + legs(1) + legs(3) + legs(2)
  expect remaining_commands(edit machine) == expected.map(action => Command.act(action))
}

test "a scope that's opened inside itself many times runs its routines once" {
  var script = Script.new()
  flight = script.add_scope(Scope { name: "", entry: [:take_off], exit: [:land] })
  nothing = script.add_routine([])
  hop = script.add_mission("", [:inside(List.filled(many, flight), nothing)])

  var machine = Machine.new(script)
  machine.request(hop)
  var events = List<Event>()
  while machine.next() is some(event) { events.push(event) }
  expect events.filter(event => event is :command(_))
    == [:command(:act(:take_off)), :command(:act(:land))]
  expect events.count(event => event == :nested(flight)) == many - 1
}

test "a long repeat makes every call" {
  var script = Script.new()
  leg = script.add_routine([:act(:fly_to(Point {}))])
  row = script.add_mission("", [:repeat(many, Point { east: 1 }, leg)])

  var machine = Machine.new(script)
  machine.request(row)
  expect remaining_commands(edit machine) == legs(0).map(action => Command.act(action))
}

test "each of many missions flies its own steps, in its own scope" {
  var script = Script.new(), ids = List<MissionId>(), expected = List<Action>()
  entries = legs(1)
  for at, leg in legs(0) {
    scope = script.add_scope(Scope { name: "", entry: [entries[at]] })
    body = script.add_routine([:act(leg)])
    ids.push(script.add_mission("", [:inside([scope], body), :act(leg)]))
    expected.extend([entries[at], leg, leg])
  }

  var machine = Machine.new(script)
  for mission in ids { machine.request(mission) }
  expect remaining_commands(edit machine) == expected.map(action => Command.act(action))
}

test "many suspended runs of one mission each go on where they stopped" {
  var script = Script.new()
  leg = script.add_routine([:act(:fly_to(Point {}))])
  row = script.add_mission("", [:repeat(3, Point { north: 1 }, leg)])

  var machine = Machine.new(script)
  for urgency in 0..many {
    east = i32(urgency)
    machine.request(row, urgency, Point { east })
    expect machine.next_command() == :act(:fly_to(Point { east }))
    expect machine.next_command() == :act(:fly_to(Point { east, north: 1 }))
  }

  expect remaining_commands(edit machine) == legs(2).reversed().map(action => Command.act(action))
}

test "many held runs each go on where they stopped, in the order that they're released" {
  var script = Script.new()
  leg = script.add_routine([:act(:fly_to(Point {}))])
  row = script.add_mission("", [:repeat(3, Point { north: 1 }, leg)])

  var machine = Machine.new(script)
  for at in 0..many {
    east = i32(at)
    run = machine.request(row, origin: Point { east })
    expect machine.next_command() == :act(:fly_to(Point { east }))
    expect machine.next_command() == :act(:fly_to(Point { east, north: 1 }))
    machine.hold(run)
  }

  expect machine.next_command() is none
  for status in machine.runs() { machine.release(status.run) }
  expect remaining_commands(edit machine) == legs(2).map(action => Command.act(action))
}
