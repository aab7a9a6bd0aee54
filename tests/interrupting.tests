import missions { Point }
import ./farm { Farm, climbing, coming_down, descending, going_up }

test "a closer look leaves the flight and the camera alone" {
  var farm = Farm.new()
  farm.start(farm.survey, "photograph (50, 0)")
  farm.machine.request(farm.look, urgency: 1, origin: Point { east: 12 })
  expect farm.fly_until("photograph (100, 0)") == [
    "suspended survey",
    "height 30 m",
    "exited high",
    "zoom 4x",
    "entered zoomed",
    "started look",
    "photograph (12, 0)",
    "finished look",
    "zoom 1x",
    "exited zoomed",
    "height 60 m",
    "entered high",
    "resumed survey",
    "photograph (100, 0)",
  ]
}

test "a battery change exits every scope, and the survey enters them again" {
  var farm = Farm.new()
  farm.start(farm.survey)
  before = farm.machine.settings()
  farm.machine.request(farm.battery, urgency: 2)
  expect farm.fly_until("swap battery")
    == ["suspended survey"] + descending + coming_down + ["started battery", "swap battery"]
  expect farm.fly_until("resumed survey")
    == ["finished battery"] + going_up + climbing + ["resumed survey"]
  expect farm.machine.settings() == before and before.height == 60
}

test "an interruption waits for an exit routine, and then turns the switch around" {
  var farm = Farm.new()
  farm.start(farm.survey)
  farm.machine.request(farm.battery, urgency: 1)
  _ = farm.fly_until("fly to (0, 0)")
  farm.machine.request(farm.look, urgency: 2)
  expect farm.fly_until("take off") == ["land", "exited flight", "take off"]
  expect farm.fly_until("finished survey").filter(line => line.starts_with("finished"))
    == ["finished look", "finished battery", "finished survey"]
}

test "an interruption waits for an entry routine, but not for the next one" {
  var farm = Farm.new()
  farm.start(farm.survey, "take off")
  farm.machine.request(farm.battery, urgency: 1)
  expect farm.fly_until("started battery")
    == ["entered flight", "fly to (0, 0)", "land", "exited flight", "started battery"]
}

test "a mission that's no more urgent waits, even for one that's suspended" {
  var farm = Farm.new()
  farm.start(farm.survey)
  farm.machine.request(farm.look, urgency: each(0, Int.min_value()))
  farm.machine.request(farm.battery, urgency: Int.max_value())
  expect farm.fly_until("finished look").filter(line => line.starts_with("finished"))
    == ["finished battery", "finished survey", "finished look"]
}

test "a mission that has sent its last action isn't resumed" {
  var farm = Farm.new()
  farm.start(farm.survey, "photograph (100, 0)")
  farm.machine.request(farm.battery, urgency: 1)
  expect farm.fly_until("finished battery").first() == "finished survey"
  expect farm.machine.next() is none
}
