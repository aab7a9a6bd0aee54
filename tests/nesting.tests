// Switches between missions whose scopes differ in their settings, their order or when they close.
import missions { MissionId, Point, Scope }
import ./farm { Farm, climbing, coming_down, descending, going_up }

const sick_plant = Point { east: 3, north: 4 }

// It takes a photo inside `flight` and `camera`, and then swaps the battery in no scope.
fn Farm.add_errand(edit self) -> MissionId {
  @add_mission("errand", [], [:inside([@flight, @camera], @photo), :act(:swap_battery)])
}

test "from one height to another, the drone is first sent to the height outside both" {
  var farm = Farm.new(survey_photos: 2)
  higher = farm.script.add_scope(Scope { name: "higher", settings: [:height(120)] })
  overview = farm.add_mission("overview", [farm.flight, farm.camera, higher], [:call(farm.photo)])
  farm.start(farm.survey)
  farm.machine.request(overview, urgency: 1, origin: sick_plant)
  expect farm.fly_until("photograph (3, 4)") == [
    "suspended survey", "height 30 m", "exited high", "height 120 m", "entered higher",
    "started overview", "photograph (3, 4)",
  ]
}

test "the same scopes, nested differently, aren't shared" {
  var farm = Farm.new(survey_photos: 2)
  backward = farm.add_mission("backward", [farm.camera, farm.flight], [:call(farm.photo)])
  farm.start(farm.survey)
  farm.machine.request(backward, urgency: 1, origin: sick_plant)
  expect farm.fly_until("exited flight") == ["suspended survey"] + descending + coming_down
  expect farm.fly_until("photograph (3, 4)") == [
    "start camera", "entered camera", "take off", "entered flight", "started backward",
    "photograph (3, 4)",
  ]
}

test "a scope that's closed partway is exited, although a suspended run has it open" {
  var farm = Farm.new(survey_photos: 2)
  errand = farm.add_errand()
  farm.start(farm.survey)
  farm.machine.request(errand, urgency: 1, origin: sick_plant)
  expect farm.fly_until("photograph (3, 4)")
    == ["suspended survey"] + descending + ["started errand", "photograph (3, 4)"]
  expect farm.fly_until("finished errand") == coming_down + ["swap battery", "finished errand"]
  expect farm.fly_until("photograph (50, 0)")
    == going_up + climbing + ["resumed survey", "photograph (50, 0)"]
}

test "a run resumes in the scopes that it was suspended in, although they then close" {
  var farm = Farm.new()
  farm.start(farm.add_errand())
  farm.machine.request(farm.battery, urgency: 1)
  expect farm.fly_until("finished battery")
    == ["suspended errand"] + coming_down + ["started battery", "swap battery", "finished battery"]
  expect farm.fly_until("resumed errand") == going_up + ["resumed errand"]
  expect farm.fly_until("none") == coming_down + ["swap battery", "finished errand", "none"]
}

test "an action that isn't done comes back, at the end of a scope and of a mission" {
  var farm = Farm.new()
  farm.start(farm.add_errand())
  farm.machine.report_not_done()
  expect farm.fly_until("swap battery") == ["photograph (0, 0)"] + coming_down + ["swap battery"]
  farm.machine.report_not_done()
  expect farm.fly_until("none") == ["swap battery", "finished errand", "none"]
}
