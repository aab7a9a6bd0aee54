// Telling the machine that an action wasn't done, on a drone whose battery can't last a survey.
import missions { MissionId, Point, Run, RunStatus, Step }
import ./farm { Farm, climbing, coming_down, descending, going_up, high_photos }

const entering: List<Text> = going_up + climbing
const leaving: List<Text> = descending + coming_down

const battery_change: List<Text> =
  leaving + ["started battery", "swap battery", "finished battery"] + entering

// Adds a mission in the survey's scopes, with photos so many meters east of (0, 0).
fn Farm.add_photos(edit self, name: Str, easts: [i32]) -> MissionId {
  steps = easts.map(east => Step.act(:photograph(Point { east })))
  @add_mission(name, [@flight, @camera, @high], steps)
}

fn Farm.add_pair(edit self) -> MissionId { @add_photos("pair", [100, -100]) }

// Reports the latest action and requests an urgent battery change, in each order.
fn Farm.report_and_change_battery(edit self) {
  is_report_first = each(true, false)
  if is_report_first { @machine.report_not_done() }
  @machine.request(@battery, urgency: 1)
  if not is_report_first { @machine.report_not_done() }
}

test "the lost photo: a refused photo is taken after the battery change" {
  var farm = Farm.new(full_charge: 250)
  farm.start(farm.add_photos("zigzag", [100, -100, -50]), "refused photograph (-100, 0)")
  farm.report_and_change_battery()
  log = farm.fly_until("none")

  expect farm.drone.photos == high_photos([100, -100, -50])
  expect log
    == ["suspended zigzag"]
      + battery_change
      + ["resumed zigzag", "photograph (-100, 0)", "photograph (-50, 0)", "finished zigzag"]
      + leaving
      + ["none"]
  expect not farm.drone.is_flying and farm.drone.place == Point {} and farm.drone.charge == 50
}

test "the last photo: a run whose last action wasn't done is suspended, and doesn't finish" {
  var farm = Farm.new(full_charge: 250)
  farm.start(farm.add_pair(), "refused photograph (-100, 0)")
  farm.report_and_change_battery()
  expect farm.fly_until("none")
    == ["suspended pair"]
      + battery_change
      + ["resumed pair", "photograph (-100, 0)", "finished pair"]
      + leaving
      + ["none"]
}

test "without a report, a refused photo counts as taken" {
  var farm = Farm.new(full_charge: 250)
  farm.start(farm.add_pair(), "refused photograph (-100, 0)")
  farm.machine.request(farm.battery, urgency: 1)
  expect farm.fly_until("finished pair") == ["finished pair"]
}

test "twice, in a repeat, with a shift" {
  var farm = Farm.new()
  survey = farm.start(farm.survey, "photograph (50, 0)")
  farm.machine.report_not_done()
  expect farm.fly_until("photograph (50, 0)") == ["photograph (50, 0)"]

  farm.machine.report_not_done()
  farm.machine.shift(survey, Point { east: 2, north: -1 })
  expect farm.fly_until("none")
    == ["photograph (52, -1)", "photograph (102, -1)", "finished survey"] + leaving + ["none"]
}

fn pair_at_last_photo() -> (Farm, Run) {
  var farm = Farm.new()
  pair = farm.start(farm.add_pair(), "photograph (-100, 0)")
  (farm, pair)
}

test "a held run sends its action again once it's released" {
  var (farm, pair) = pair_at_last_photo()
  is_report_first = each(true, false)
  if is_report_first { farm.machine.report_not_done() }
  farm.machine.hold(pair)
  if not is_report_first { farm.machine.report_not_done() }
  expect farm.fly_until("none") == ["suspended pair"] + leaving + ["none"]
  expect farm.machine.runs()
    == [RunStatus { run: pair, urgency: 0, is_held: true, progress: :suspended }]

  farm.machine.release(pair)
  expect farm.fly_until("none")
    == entering + ["resumed pair", "photograph (-100, 0)", "finished pair"] + leaving + ["none"]
}

test "a canceled run doesn't send its action again" {
  var (farm, pair) = pair_at_last_photo()
  is_report_first = each(true, false)
  if is_report_first { farm.machine.report_not_done() }
  farm.machine.cancel(pair)
  if not is_report_first { expect farm.machine.report_not_done() fails :no_action }
  expect farm.fly_until("none") == ["canceled pair"] + leaving + ["none"]
}

test "canceling another run only stops a report once the news of it has come" {
  var (farm, _) = pair_at_last_photo()
  farm.machine.cancel(farm.machine.request(farm.survey))
  farm.machine.report_not_done()
  expect farm.fly_until("photograph (-100, 0)") == ["canceled survey", "photograph (-100, 0)"]

  farm.machine.cancel(farm.machine.request(farm.survey))
  expect farm.fly_until("canceled survey") == ["canceled survey"]
  expect farm.machine.report_not_done() fails :no_action
}

test "there's nothing to send again after any event but a run's own action" {
  var farm = Farm.new()
  farm.machine.request(farm.add_pair())
  expect farm.machine.report_not_done() fails :no_action

  photos: List<Text> = ["photograph (100, 0)", "photograph (-100, 0)"]
  for event in entering + ["started pair"] + photos + ["finished pair"] + leaving + ["none"] {
    expect farm.fly_until(event) == [event]
    if not photos.has(event) { expect farm.machine.report_not_done() fails :no_action }
  }
}

test "a second report before the next event is refused" {
  var farm = Farm.new()
  farm.start(farm.add_pair(), "photograph (100, 0)")
  farm.machine.report_not_done()
  expect farm.machine.report_not_done() fails :no_action
  expect farm.fly_until("finished pair")
    == ["photograph (100, 0)", "photograph (-100, 0)", "finished pair"]
}

test "a point that a full battery can't reach comes back for as long as it's reported" {
  var farm = Farm.new(full_charge: 250)
  farm.machine.request(farm.survey, origin: Point { east: 251 })
  for _ in 0..100 {
    _ = farm.fly_until("refused photograph (251, 0)")
    farm.machine.report_not_done()
    farm.machine.request(farm.battery, urgency: 1)
  }

  expect farm.drone.photos.is_empty()
}

test "two runs each have an action to send again" {
  var farm = Farm.new(survey_photos: 2)
  post = farm.add_mission("fence", [farm.flight], [:act(:fly_to(Point { east: 10, north: 20 }))])
  farm.start(farm.survey)
  farm.machine.report_not_done()
  fence = farm.machine.request(post, urgency: 1)
  expect farm.fly_until("fly to (10, 20)") == [
    "suspended survey", "height 30 m", "exited high", "stop camera", "exited camera",
    "started fence", "fly to (10, 20)",
  ]

  farm.machine.report_not_done()
  farm.machine.set_urgency(fence, -1)
  farm.machine.shift(fence, Point { east: 1, north: 1 })
  expect farm.fly_until("none") == [
    "suspended fence", "start camera", "entered camera", "height 60 m", "entered high",
    "resumed survey", "photograph (0, 0)", "photograph (50, 0)", "finished survey", "height 30 m",
    "exited high", "stop camera", "exited camera", "resumed fence", "fly to (11, 21)",
    "finished fence", "fly to (0, 0)", "land", "exited flight", "none",
  ]
}
