import missions { Machine, Point, Script }
import ./farm { Farm }

test "a mission on its own enters and exits all its scopes" {
  var farm = Farm.new()
  expect farm.machine.next() is none
  farm.machine.request(farm.look, origin: Point { north: 7 })
  expect farm.fly_until("exited flight") == [
    "take off", "entered flight", "start camera", "entered camera", "zoom 4x", "entered zoomed",
    "started look", "photograph (0, 7)", "finished look", "zoom 1x", "exited zoomed", "stop camera",
    "exited camera", "fly to (0, 0)", "land", "exited flight",
  ]

  expect farm.machine.next() is none
}

test "the next mission keeps the scopes that it shares with the last" {
  var farm = Farm.new()
  farm.machine.request(farm.look)
  farm.machine.request(farm.look)
  farm.machine.request(farm.survey)
  _ = farm.fly_until("finished look")
  expect farm.fly_until("started survey") == [
    "started look", "photograph (0, 0)", "finished look",
    "zoom 1x", "exited zoomed", "height 60 m", "entered high", "started survey",
  ]
}

test "a mission may reach the largest coordinate, and no further" {
  var farm = Farm.new()
  expect farm.machine.request(farm.survey, origin: Point { east: 2_147_483_548 }) fails :too_far
  expect farm.machine.next_command() is none

  farm.machine.request(farm.survey, origin: Point { east: 2_147_483_547 })
  expect farm.fly_until("take off") == ["take off"]
  expect farm.fly_until("finished survey").has("photograph (2147483647, 0)")
}

test "a mission that isn't in the script is refused" {
  var machine = Machine.new(Script.new())
  expect machine.request(Farm.new().survey) fails :unknown_id
}
