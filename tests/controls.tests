// A pilot's controls over runs, each tried on a survey that has just taken its first photo.
import missions {
  Drone, Machine, MissionId, Point, Progress, Refusal, Run, RunStatus, Scope, Script, Settings,
}
import ./worlds { Control }

const going_up: List<Text> = ["take off", "entered flight", "start camera", "entered camera"]

const coming_down: List<Text> = [
  "stop camera", "exited camera", "fly to (0, 0)", "land", "exited flight", "none",
]

type Field {
  machine: Machine,
  drone: Drone = Drone.new(10_000),
  survey: Run,
  look: MissionId,
  plot: MissionId,
  fence: MissionId,
  battery: MissionId,
}

fn Field.new() -> Field {
  var script = Script.new()
  flight =
    script.add_scope(Scope { name: "flight", entry: [:take_off], exit: [:fly_to(Point {}), :land] })
  camera = script.add_scope(Scope { name: "camera", entry: [:start_camera], exit: [:stop_camera] })
  high = script.add_scope(Scope { name: "high", settings: [:height(60)] })
  zoomed = script.add_scope(Scope { name: "zoomed", settings: [:zoom(4)] })

  photo = script.add_routine([:act(:photograph(Point {}))])
  line = script.add_routine([:repeat(3, Point { east: 50 }, photo)])
  row = script.add_routine([:repeat(2, Point { east: 5 }, photo)])
  rows = script.add_routine([:repeat(2, Point { north: 5 }, row)])
  posts = script.add_routine([
    :act(:fly_to(Point { east: 10 })),
    :act(:fly_to(Point { east: 10, north: 20 })),
  ])
  survey = script.add_mission("survey", [:inside([flight, camera, high], line)])
  look = script.add_mission("look", [:inside([flight, camera, zoomed], photo)])
  plot = script.add_mission("plot", [:inside([flight, camera, zoomed], rows)])
  fence = script.add_mission("fence", [:inside([flight], posts)])
  battery = script.add_mission("battery", [:act(:swap_battery)])

  var machine = Machine.new(script)
  run = machine.request(survey)
  var field = Field { machine, survey: run, look, plot, fence, battery }
  _ = field.fly_until("photograph (0, 0)")
  field
}

fn Field.request_look(edit self, urgency: Int) -> ignorable Run {
  @machine.request(@look, urgency, Point { east: 3, north: 4 })
}

fn Field.request_plot(edit self, urgency: Int) -> Run {
  @machine.request(@plot, urgency, Point { east: 200, north: 200 })
}

// Returns the events up to and including `last`, and has the drone obey the commands. Having no
// next event is logged as "none", and ends the log too.
fn Field.fly_until(edit self, last: Str) -> List<Text> {
  var log = List<Text>()
  while log.last() != last {
    event = @machine.next() else return log + ["none"]
    if event is :command(command) { @drone.obey(command) }
    log.push(@machine.describe(event))
  }

  log
}

fn status(run: Run, progress: Progress, urgency: Int = 0, is_held: Bool = false) -> RunStatus {
  RunStatus { run, urgency, is_held, progress }
}

test "rain: a held run stays down until it's released" {
  var field = Field.new()
  for _ in 0..each(1, 2) { field.machine.hold(field.survey) }
  expect field.machine.runs() == [status(field.survey, :running, is_held: true)]
  expect field.fly_until("none") == ["suspended survey", "height 30 m", "exited high"] + coming_down
  for _ in 0..3 { expect field.machine.next() is none }
  expect field.machine.runs() == [status(field.survey, :suspended, is_held: true)]

  field.machine.release(field.survey)
  expect field.fly_until("entered camera") == going_up
  expect field.fly_until("exited high") == [
    "height 60 m",
    "entered high",
    "resumed survey",
    "photograph (50, 0)",
    "photograph (100, 0)",
    "finished survey",
    "height 30 m",
    "exited high",
  ]

  expect field.fly_until("none") == coming_down
  expect field.machine.runs().is_empty()
}

test "the wrong field: a canceled run's shared scopes are left alone" {
  var field = Field.new()
  field.request_look(0)
  field.machine.cancel(field.survey)
  expect field.fly_until("exited zoomed") == [
    "canceled survey", "height 30 m", "exited high", "zoom 4x", "entered zoomed", "started look",
    "photograph (3, 4)", "finished look", "zoom 1x", "exited zoomed",
  ]

  expect field.fly_until("none") == coming_down
}

test "two alarms, and then dusk: cancellations wait for the landing, and come in order" {
  var field = Field.new()
  first = field.machine.request(field.battery, urgency: 1)
  second = field.machine.request(field.battery, urgency: 1)
  expect field.fly_until("fly to (0, 0)") == [
    "suspended survey", "height 30 m", "exited high", "stop camera", "exited camera",
    "fly to (0, 0)",
  ]

  field.machine.cancel(second)
  field.machine.cancel(field.survey)
  expect field.machine.runs() == [status(first, :unstarted, urgency: 1)]
  expect field.fly_until("none") == [
    "land", "exited flight", "canceled battery", "canceled survey", "started battery",
    "swap battery", "finished battery", "none",
  ]
}

test "second thoughts: a run is only suspended if it's still held or outranked" {
  var field = Field.new()
  first = field.request_look(1)
  field.machine.cancel(first)
  field.machine.hold(field.survey)
  field.machine.release(field.survey)
  expect field.fly_until("photograph (50, 0)") == ["canceled look", "photograph (50, 0)"]

  second = field.request_look(1)
  expect field.fly_until("zoom 4x") == ["suspended survey", "height 30 m", "exited high", "zoom 4x"]
  field.machine.cancel(second)
  expect field.fly_until("finished survey") == [
    "entered zoomed",
    "canceled look",
    "zoom 1x",
    "exited zoomed",
    "height 60 m",
    "entered high",
    "resumed survey",
    "photograph (100, 0)",
    "finished survey",
  ]
}

test "two runs take turns" {
  var field = Field.new()
  plot = field.request_plot(1)
  var log = field.fly_until("photograph (200, 200)")
  field.machine.set_urgency(field.survey, 2)
  log += field.fly_until("photograph (50, 0)")
  field.machine.set_urgency(field.survey, 1)
  log += field.fly_until("photograph (200, 205)")
  field.machine.hold(plot)
  log += field.fly_until("none")
  field.machine.release(plot)
  log += field.fly_until("none")

  high = Settings { height: 60 }
  zoomed = Settings { zoom: 4 }
  photos: List<(i32, i32, Settings)> = [
    (0, 0, high),
    (200, 200, zoomed),
    (50, 0, high),
    (205, 200, zoomed),
    (200, 205, zoomed),
    (100, 0, high),
    (205, 205, zoomed),
  ]

  expect field.drone.photos.map(photo => (photo.place.east, photo.place.north, photo.settings))
    == photos
  expect log.count(line => line == "land") == 2
}

test "a release doesn't interrupt an equal" {
  var field = Field.new()
  plot = field.request_plot(0)
  look = field.request_look(0)
  field.machine.hold(field.survey)
  var log = field.fly_until("photograph (200, 200)")
  field.machine.release(field.survey)
  field.machine.release(plot)
  field.machine.set_urgency(look, 0)
  expect field.machine.runs()
    == [status(plot, :running), status(look, :unstarted), status(field.survey, :suspended)]

  log += field.fly_until("none")
  expect log.filter(line => line.starts_with("finished"))
    == ["finished plot", "finished look", "finished survey"]
  expect not log.has("suspended plot") and log.count(line => line == "land") == 1
}

test "a held run stays held, whatever its urgency" {
  var field = Field.new()
  field.machine.hold(field.survey)
  field.machine.set_urgency(field.survey, each(Int.min_value(), Int.max_value()))
  expect field.fly_until("none") == ["suspended survey", "height 30 m", "exited high"] + coming_down
  expect field.request_look(0).number == 1
}

test "a running run that's held and released gives way to an equal" {
  var field = Field.new()
  field.request_look(0)
  field.machine.hold(field.survey)
  field.machine.release(field.survey)
  expect field.fly_until("started look").first() == "suspended survey"
}

test "a run that's held on the way up doesn't start" {
  var field = Field.new()
  _ = field.fly_until("none")
  look = field.request_look(0)
  _ = field.fly_until("start camera")
  field.machine.hold(look)
  expect field.fly_until("none") == ["entered camera"] + coming_down
  field.machine.release(look)
  expect field.fly_until("started look") == going_up + ["zoom 4x", "entered zoomed", "started look"]
}

test "no new entry begins for a canceled run" {
  var field = Field.new()
  _ = field.fly_until("none")
  look = field.request_look(0)
  expect field.fly_until("take off") == ["take off"]
  field.machine.cancel(look)
  expect field.fly_until("none")
    == ["entered flight", "canceled look", "fly to (0, 0)", "land", "exited flight", "none"]
}

test "after the last photo, a held run finishes" {
  var field = Field.new()
  _ = field.fly_until("photograph (100, 0)")
  field.machine.hold(field.survey)
  expect field.fly_until("none") == ["finished survey", "height 30 m", "exited high"] + coming_down
  expect field.machine.runs().is_empty()
}

test "after the last photo, a canceled run doesn't finish" {
  var field = Field.new()
  _ = field.fly_until("photograph (100, 0)")
  field.machine.cancel(field.survey)
  expect field.fly_until("none") == ["canceled survey", "height 30 m", "exited high"] + coming_down
  expect field.machine.runs().is_empty()
}

fn Field.shift(edit self, run: Run, east: i32, north: i32) {
  @machine.shift(run, Point { east, north })
}

fn photos_in(log: [Text]) -> Text {
  log.filter_map(line => line.strip_prefix("photograph ")).join(" ")
}

const shifted_survey: List<Text> = [
  "photograph (52, -1)",
  "photograph (102, -1)",
  "finished survey",
  "height 30 m",
  "exited high",
]

test "off the rows: a shift moves the rest of the photos, and not the flight home" {
  var field = Field.new()
  field.shift(field.survey, 2, -1)
  expect field.fly_until("none") == shifted_survey + coming_down
}

test "a shift during a battery change leaves the routines alone" {
  var field = Field.new()
  battery = field.machine.request(field.battery, urgency: 1)
  expect field.fly_until("fly to (0, 0)") == [
    "suspended survey", "height 30 m", "exited high", "stop camera", "exited camera",
    "fly to (0, 0)",
  ]

  field.shift(field.survey, 2, -1)
  field.shift(battery, 7, 7)
  expect field.fly_until("finished battery")
    == ["land", "exited flight", "started battery", "swap battery", "finished battery"]
  expect field.fly_until("resumed survey")
    == going_up + ["height 60 m", "entered high", "resumed survey"]
  expect field.fly_until("none") == shifted_survey + coming_down
}

test "shifts add up, and a run needn't have any points left" {
  var field = Field.new()
  field.shift(field.survey, 2, -1)
  field.shift(field.survey, 3, 4)
  field.shift(field.survey, 0, 0)
  expect field.fly_until("photograph (55, 3)") == ["photograph (55, 3)"]
  field.shift(field.survey, -5, -3)
  expect field.fly_until("photograph (100, 0)") == ["photograph (100, 0)"]
  field.shift(field.survey, 9, 9)
  expect field.fly_until("none") == ["finished survey", "height 30 m", "exited high"] + coming_down
}

test "a shift moves one run of several, which keeps its place" {
  var field = Field.new()
  first = field.request_look(0)
  second = field.request_look(0)
  field.shift(first, 10, 10)
  field.shift(field.survey, 0, 1)
  expect field.machine.runs()
    == [status(field.survey, :running), status(first, :unstarted), status(second, :unstarted)]

  field.request_look(0)
  log = field.fly_until("none")
  expect photos_in(log) == "(50, 1) (100, 1) (13, 14) (3, 4) (3, 4)"
  expect not log.any(line => line.starts_with("suspended"))
}

test "a run that's held partway along a row stays held when it's shifted" {
  var field = Field.new()
  plot = field.request_plot(1)
  _ = field.fly_until("photograph (200, 200)")
  field.machine.hold(plot)
  _ = field.fly_until("none")
  field.shift(plot, -300, 1)
  expect field.machine.runs() == [status(plot, :suspended, urgency: 1, is_held: true)]
  expect field.machine.next() is none

  field.machine.release(plot)
  expect photos_in(field.fly_until("none")) == "(-95, 201) (-100, 206) (-95, 206)"
}

test "a flight is shifted too" {
  var field = Field.new()
  fence = field.machine.request(field.fence, 1, Point { east: 100, north: 100 })
  _ = field.fly_until("fly to (110, 100)")
  field.shift(fence, -4, 6)
  expect field.fly_until("photograph (50, 0)") == [
    "fly to (106, 126)", "finished fence", "start camera", "entered camera", "height 60 m",
    "entered high", "resumed survey", "photograph (50, 0)",
  ]
}

// Tries the control on a copy of the field, which then has to go on just as the field does.
fn Field.expect_refusal(self, control: Control, run: Run, refusal: Refusal = :unknown_run) {
  var tried = copy self, untried = copy self
  expect control.apply(edit tried.machine, run) fails refusal
  expect tried.machine.runs() == untried.machine.runs()
  expect tried.fly_until("none") == untried.fly_until("none")
}

test "a run that's over, or isn't from this machine, is refused" {
  control = each(
    Control.cancel,
    :hold,
    :release,
    :set_urgency(0),
    :set_urgency(5),
    :shift(Point { east: 1, north: 1 }),
    :shift(Point {}),
    :shift(Point { east: i32.max_value() }),
  )
  var field = Field.new()
  finished = field.request_look(1)
  _ = field.fly_until("finished look")
  field.expect_refusal(control, finished)

  canceled = field.request_look(0)
  field.machine.cancel(canceled)
  field.expect_refusal(control, canceled)
  expect field.fly_until("canceled look") == ["canceled look"]
  field.expect_refusal(control, canceled)

  field.expect_refusal(control, Run { ..field.survey, number: each(99, -1) })
  field.expect_refusal(control, Run { ..field.survey, mission: field.look })
}

test "a shift that's too far is refused, whether the run is running or waiting" {
  var field = Field.new()
  look = field.request_look(0)
  field.expect_refusal(
    :shift(Point { east: i32.max_value(), north: 1 }),
    each(field.survey, look),
    :too_far,
  )
}
