// Telling the machine that an action wasn't done, on a drone whose battery can't last a survey.
import missions { Drone, Machine, MissionId, Photo, Point, Run, RunStatus, Scope, Script, Settings }

const going_up: List<Text> = [
  "take off", "entered flight", "start camera", "entered camera", "height 60 m", "entered high",
]

const coming_down: List<Text> = [
  "height 30 m", "exited high", "stop camera", "exited camera", "fly to (0, 0)", "land",
  "exited flight",
]

const battery_change: List<Text> =
  coming_down + ["started battery", "swap battery", "finished battery"] + going_up

type Field {
  machine: Machine,
  drone: Drone,
  survey: MissionId,
  pair: MissionId,
  row: MissionId,
  battery: MissionId,
}

fn Field.new(full_charge: u32) -> Field {
  var script = Script.new()
  flight =
    script.add_scope(Scope { name: "flight", entry: [:take_off], exit: [:fly_to(Point {}), :land] })
  camera = script.add_scope(Scope { name: "camera", entry: [:start_camera], exit: [:stop_camera] })
  high = script.add_scope(Scope { name: "high", settings: [:height(60)] })

  two_photos = script.add_routine([
    :act(:photograph(Point { east: 100 })),
    :act(:photograph(Point { east: -100 })),
  ])
  three_photos = script.add_routine([:call(two_photos), :act(:photograph(Point { east: -50 }))])
  photo = script.add_routine([:act(:photograph(Point {}))])
  line = script.add_routine([:repeat(3, Point { east: 50 }, photo)])
  survey = script.add_mission("survey", [:inside([flight, camera, high], three_photos)])
  pair = script.add_mission("pair", [:inside([flight, camera, high], two_photos)])
  row = script.add_mission("row", [:inside([flight, camera, high], line)])
  battery = script.add_mission("battery", [:act(:swap_battery)])
  Field { machine: Machine.new(script), drone: Drone.new(full_charge), survey, pair, row, battery }
}

// Returns the events up to and including `last`, and has the drone obey the commands. Having no
// next event is logged as "none", and a command that the drone refuses as "refused" and its words.
fn Field.fly_until(edit self, last: Str) -> List<Text> {
  var log = List<Text>()
  while log.last() != last {
    event = @machine.next() else return log + ["none"]
    if event is :command(command) {
      @drone.obey(command) catch :battery_too_low {
        log.push("refused {command}")
        continue
      }
    }

    log.push(@machine.describe(event))
  }

  log
}

// Reports the latest action and requests an urgent battery change, in each order.
fn Field.report_and_change_battery(edit self) {
  is_report_first = each(true, false)
  if is_report_first { @machine.report_not_done() }
  @machine.request(@battery, urgency: 1)
  if not is_report_first { @machine.report_not_done() }
}

fn high_photos(easts: [i32]) -> List<Photo> {
  easts.map(east => Photo { place: Point { east }, settings: Settings { height: 60 } })
}

test "the lost photo: a refused photo is taken after the battery change" {
  var field = Field.new(250)
  field.machine.request(field.survey)
  _ = field.fly_until("refused photograph (-100, 0)")
  field.report_and_change_battery()
  log = field.fly_until("none")

  expect field.drone.photos == high_photos([100, -100, -50])
  expect log
    == ["suspended survey"]
      + battery_change
      + ["resumed survey", "photograph (-100, 0)", "photograph (-50, 0)", "finished survey"]
      + coming_down
      + ["none"]
  expect not field.drone.is_flying and field.drone.place == Point {} and field.drone.charge == 50
}

test "the last photo: a run whose last action wasn't done is suspended, and doesn't finish" {
  var field = Field.new(250)
  field.machine.request(field.pair)
  _ = field.fly_until("refused photograph (-100, 0)")
  field.report_and_change_battery()
  expect field.fly_until("none")
    == ["suspended pair"]
      + battery_change
      + ["resumed pair", "photograph (-100, 0)", "finished pair"]
      + coming_down
      + ["none"]
}

test "without a report, a refused photo counts as taken" {
  var field = Field.new(250)
  field.machine.request(field.pair)
  _ = field.fly_until("refused photograph (-100, 0)")
  field.machine.request(field.battery, urgency: 1)
  expect field.fly_until("finished pair") == ["finished pair"]
}

test "twice, in a repeat, with a shift" {
  var field = Field.new(1000)
  row = field.machine.request(field.row)
  _ = field.fly_until("photograph (50, 0)")
  field.machine.report_not_done()
  expect field.fly_until("photograph (50, 0)") == ["photograph (50, 0)"]

  field.machine.report_not_done()
  field.machine.shift(row, Point { east: 2, north: -1 })
  expect field.fly_until("none")
    == ["photograph (52, -1)", "photograph (102, -1)", "finished row"] + coming_down + ["none"]
}

fn pair_at_last_photo() -> (Field, Run) {
  var field = Field.new(1000)
  pair = field.machine.request(field.pair)
  _ = field.fly_until("photograph (-100, 0)")
  (field, pair)
}

test "a held run sends its action again once it's released" {
  var (field, pair) = pair_at_last_photo()
  is_report_first = each(true, false)
  if is_report_first { field.machine.report_not_done() }
  field.machine.hold(pair)
  if not is_report_first { field.machine.report_not_done() }
  expect field.fly_until("none") == ["suspended pair"] + coming_down + ["none"]
  expect field.machine.runs()
    == [RunStatus { run: pair, urgency: 0, is_held: true, progress: :suspended }]

  field.machine.release(pair)
  expect field.fly_until("none")
    == going_up + ["resumed pair", "photograph (-100, 0)", "finished pair"] + coming_down + ["none"]
}

test "a canceled run doesn't send its action again" {
  var (field, pair) = pair_at_last_photo()
  is_report_first = each(true, false)
  if is_report_first { field.machine.report_not_done() }
  field.machine.cancel(pair)
  if not is_report_first { expect field.machine.report_not_done() fails :no_action }
  expect field.fly_until("none") == ["canceled pair"] + coming_down + ["none"]
}

test "canceling another run only stops a report once the news of it has come" {
  var (field, _) = pair_at_last_photo()
  field.machine.cancel(field.machine.request(field.row))
  field.machine.report_not_done()
  expect field.fly_until("photograph (-100, 0)") == ["canceled row", "photograph (-100, 0)"]

  field.machine.cancel(field.machine.request(field.row))
  expect field.fly_until("canceled row") == ["canceled row"]
  expect field.machine.report_not_done() fails :no_action
}

test "there's nothing to send again after any event but a run's own action" {
  var field = Field.new(1000)
  field.machine.request(field.pair)
  expect field.machine.report_not_done() fails :no_action

  photos: List<Text> = ["photograph (100, 0)", "photograph (-100, 0)"]
  for event in going_up + ["started pair"] + photos + ["finished pair"] + coming_down + ["none"] {
    expect field.fly_until(event) == [event]
    if not photos.has(event) { expect field.machine.report_not_done() fails :no_action }
  }
}

test "a second report before the next event is refused" {
  var field = Field.new(1000)
  field.machine.request(field.pair)
  _ = field.fly_until("photograph (100, 0)")
  field.machine.report_not_done()
  expect field.machine.report_not_done() fails :no_action
  expect field.fly_until("finished pair")
    == ["photograph (100, 0)", "photograph (-100, 0)", "finished pair"]
}

test "a point that a full battery can't reach comes back for as long as it's reported" {
  var field = Field.new(250)
  field.machine.request(field.row, origin: Point { east: 251 })
  for _ in 0..100 {
    expect field.fly_until("refused photograph (251, 0)").last() != "none"
    field.machine.report_not_done()
    field.machine.request(field.battery, urgency: 1)
  }

  expect field.drone.photos.is_empty()
}
