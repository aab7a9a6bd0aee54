// Only scopes may change flight and the camera, and each has to leave them as it found them.
import missions { Point, Refusal, RoutineId, Scope, Script, Step }
import ./farm { Farm, coming_down, descending }

test "a step may not take off, land, or start or stop the camera" {
  var farm = Farm.new()
  step = Step.act(each(:take_off, :land, :start_camera, :stop_camera))
  other: Step =
    each(:act(:photograph(Point {})), :call(farm.photo), :inside([farm.camera], farm.photo))
  steps: List<Step> = each([step], [other, step], [step, other])
  expect farm.script.add_routine(steps) fails :needs_scope
  expect farm.script.add_mission("", steps) fails :needs_scope
  expect farm.script.add_mission("", [:act(:swap_battery)]) succeeds
}

test "a scope has to leave flight and the camera as it found them" {
  var script = Script.new()
  scope = each(
    Scope { name: "", entry: [:stop_camera] },
    Scope { name: "", exit: [:land] },
    Scope { name: "", entry: [:take_off], exit: [:stop_camera] },
    Scope { name: "", entry: [:start_camera], exit: [:start_camera] },
    Scope { name: "", entry: [:take_off, :land, :take_off] },
  )

  expect script.add_scope(scope) fails :unbalanced_scope
}

test "a scope may land on entry, and take off on exit" {
  var farm = Farm.new()
  pause = farm.script.add_scope(Scope {
    name: "pause",
    entry: [:stop_camera, :land],
    exit: [:take_off, :start_camera],
  })

  pit_stop = farm.add_mission("pit stop", [farm.flight, farm.camera, pause], [:act(:swap_battery)])
  farm.start(farm.survey)
  farm.machine.request(pit_stop, urgency: 1)
  expect farm.fly_until("finished survey") == [
    "suspended survey",
    "height 30 m",
    "exited high",
    "stop camera",
    "land",
    "entered pause",
    "started pit stop",
    "swap battery",
    "finished pit stop",
    "take off",
    "start camera",
    "exited pause",
    "height 60 m",
    "entered high",
    "resumed survey",
    "photograph (50, 0)",
    "photograph (100, 0)",
    "finished survey",
  ]

  expect farm.fly_until("none") == descending + coming_down + ["none"]
}

test "a scope may start and stop the camera in one routine, or have no routines" {
  var farm = Farm.new()
  expect farm.script.add_scope(Scope { name: "empty" }) succeeds

  check = farm.script.add_scope(Scope { name: "lens check", entry: [:start_camera, :stop_camera] })
  farm.machine.request(farm.add_mission("service", [check], [:act(:swap_battery)]))
  expect farm.fly_until("none") == [
    "start camera", "stop camera", "entered lens check", "started service", "swap battery",
    "finished service", "exited lens check", "none",
  ]
}

test "a look that only photographs leaves the survey its photos" {
  var farm = Farm.new()
  glance = farm.add_mission("glance", [farm.flight, farm.camera, farm.high], [:call(farm.photo)])
  farm.start(farm.survey)
  farm.machine.request(glance, urgency: 1, origin: Point { east: 3, north: 4 })
  expect farm.fly_until("finished survey") == [
    "suspended survey",
    "started glance",
    "photograph (3, 4)",
    "finished glance",
    "resumed survey",
    "photograph (50, 0)",
    "photograph (100, 0)",
    "finished survey",
  ]

  expect farm.fly_until("none") == descending + coming_down + ["none"]
  expect farm.drone.photos.size == 4
}

test "the first step that's at fault gives the reason" {
  var farm = Farm.new()
  faults: List<(Step, Refusal)> = [
    (:repeat(3, Point { east: 2_000_000_000 }, farm.photo), :too_far),
    (:act(:land), :needs_scope),
    (:call(RoutineId(9)), :unknown_id),
  ]

  (first, reason) = faults[each(0..3)]
  (second, _) = faults[each(0..3)]
  expect farm.script.add_mission("", [first, second]) fails Refusal(given) and given == reason
  expect farm.script.add_routine([first, second]) fails Refusal(given) and given == reason
}

fn offer_what_is_refused(edit script: Script) {
  steps: List<Step> = [:act(:swap_battery), :act(:land)]
  expect script.add_scope(Scope { name: "", exit: [:land] }) fails :unbalanced_scope
  expect script.add_routine(steps) fails :needs_scope
  expect script.add_mission("", steps) fails :needs_scope
}

test "what's refused changes nothing, and uses up no id" {
  var tried = Farm.new(), untried = Farm.new()

  offer_what_is_refused(edit tried.script)
  slow = Scope { name: "slow", settings: [:speed(2)] }
  scope = tried.script.add_scope(slow)
  expect untried.script.add_scope(slow) == scope

  offer_what_is_refused(edit tried.script)
  steps: List<Step> = [:repeat(3, Point { east: 50 }, tried.photo)]
  row = tried.script.add_routine(steps)
  expect untried.script.add_routine(steps) == row

  offer_what_is_refused(edit tried.script)
  scopes = [tried.flight, tried.camera, scope]
  mission = tried.add_mission("slow row", scopes, [:call(row)])
  expect untried.add_mission("slow row", scopes, [:call(row)]) == mission

  expect tried.machine.request(mission) == untried.machine.request(mission)
  expect tried.fly_until("none") == untried.fly_until("none")
}
