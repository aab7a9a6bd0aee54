import missions { Point }
import ./farm { Farm }

fn surveying_until(last: Str) -> Farm {
  var farm = Farm.new()
  farm.machine.request(farm.survey)
  _ = farm.fly_until(last)
  farm
}

test "a closer look leaves the flight and the camera alone" {
  var farm = surveying_until("photograph (10, 0)")
  farm.machine.request(farm.look, urgency: 1, origin: Point { east: 12 })
  expect farm.fly_until("photograph (20, 0)") == [
    "suspended survey", "height 30 m", "exited high", "zoom 4x", "entered close", "started look",
    "photograph (12, 0)", "finished look", "zoom 1x", "exited close", "height 40 m", "entered high",
    "resumed survey", "photograph (20, 0)",
  ]
}

test "a battery change exits every scope, and the survey enters them again" {
  var farm = surveying_until("photograph (0, 0)")
  before = farm.machine.settings()
  farm.machine.request(farm.recharge, urgency: 2)
  expect farm.fly_until("resumed survey") == [
    "suspended survey", "height 30 m", "exited high", "stop camera", "exited camera",
    "fly to (0, 0)", "land", "exited flight", "started recharge", "swap battery",
    "finished recharge", "take off", "entered flight", "start camera", "entered camera",
    "height 40 m", "entered high", "resumed survey",
  ]

  expect farm.machine.settings() == before and before.height == 40
}

test "an interruption waits for an exit routine, and then turns the switch around" {
  var farm = surveying_until("photograph (0, 0)")
  farm.machine.request(farm.recharge, urgency: 1)
  _ = farm.fly_until("fly to (0, 0)")
  farm.machine.request(farm.look, urgency: 2)
  expect farm.fly_until("take off") == ["land", "exited flight", "take off"]
  expect farm.fly_until("finished survey").filter(line => line.starts_with("finished"))
    == ["finished look", "finished recharge", "finished survey"]
}

test "an interruption waits for an entry routine, but not for the next one" {
  var farm = surveying_until("take off")
  farm.machine.request(farm.recharge, urgency: 1)
  expect farm.fly_until("started recharge")
    == ["entered flight", "fly to (0, 0)", "land", "exited flight", "started recharge"]
}

test "a mission that's no more urgent waits, even for one that's suspended" {
  var farm = surveying_until("photograph (0, 0)")
  farm.machine.request(farm.look, urgency: each(0, Int.min_value()))
  farm.machine.request(farm.recharge, urgency: Int.max_value())
  expect farm.fly_until("finished look").filter(line => line.starts_with("finished"))
    == ["finished recharge", "finished survey", "finished look"]
}

test "a mission that has sent its last action isn't resumed" {
  var farm = surveying_until("photograph (20, 0)")
  farm.machine.request(farm.recharge, urgency: 1)
  expect farm.fly_until("finished recharge").first() == "finished survey"
  expect farm.machine.next() is none
}
