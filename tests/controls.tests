// A pilot's controls over runs, each tried on a survey that has just taken its first photo.
import missions { MissionId, Point, Progress, Refusal, Run, RunStatus, Settings }
import ./farm { Farm, climbing, coming_down, descending, going_up }
import ./worlds { Control }

// Two rows of two photos, 5 m apart.
fn Farm.add_plot(edit self) -> MissionId {
  row = @script.add_routine([:repeat(2, Point { east: 5 }, @photo)])
  @add_mission("plot", [@flight, @camera, @zoomed], [:repeat(2, Point { north: 5 }, row)])
}

const plot_corner = Point { east: 200, north: 200 }

// The events from the survey's last news until the machine is idle.
fn leaving_after(news: Str) -> List<Text> { [news] + descending + coming_down + ["none"] }

fn status(run: Run, progress: Progress, urgency: Int = 0, is_held: Bool = false) -> RunStatus {
  RunStatus { run, urgency, is_held, progress }
}

test "rain: a held run stays down until it's released" {
  var farm = Farm.new()
  survey = farm.start(farm.survey)
  for _ in 0..each(1, 2) { farm.machine.hold(survey) }
  expect farm.machine.runs() == [status(survey, :running, is_held: true)]
  expect farm.fly_until("none") == leaving_after("suspended survey")
  for _ in 0..3 { expect farm.machine.next() is none }
  expect farm.machine.runs() == [status(survey, :suspended, is_held: true)]

  farm.machine.release(survey)
  expect farm.fly_until("entered camera") == going_up
  expect farm.fly_until("exited high") == [
    "height 60 m",
    "entered high",
    "resumed survey",
    "photograph (50, 0)",
    "photograph (100, 0)",
    "finished survey",
    "height 30 m",
    "exited high",
  ]

  expect farm.fly_until("none") == coming_down + ["none"]
  expect farm.machine.runs().is_empty()
}

test "the wrong field: a canceled run's shared scopes are left alone" {
  var farm = Farm.new()
  survey = farm.start(farm.survey)
  farm.request_look(0)
  farm.machine.cancel(survey)
  expect farm.fly_until("exited zoomed") == [
    "canceled survey", "height 30 m", "exited high", "zoom 4x", "entered zoomed", "started look",
    "photograph (3, 4)", "finished look", "zoom 1x", "exited zoomed",
  ]

  expect farm.fly_until("none") == coming_down + ["none"]
}

test "two alarms, and then dusk: cancellations wait for the landing, and come in order" {
  var farm = Farm.new()
  survey = farm.start(farm.survey)
  first = farm.machine.request(farm.battery, urgency: 1)
  second = farm.machine.request(farm.battery, urgency: 1)
  expect farm.fly_until("fly to (0, 0)") == [
    "suspended survey", "height 30 m", "exited high", "stop camera", "exited camera",
    "fly to (0, 0)",
  ]

  farm.machine.cancel(second)
  farm.machine.cancel(survey)
  expect farm.machine.runs() == [status(first, :unstarted, urgency: 1)]
  expect farm.fly_until("none") == [
    "land", "exited flight", "canceled battery", "canceled survey", "started battery",
    "swap battery", "finished battery", "none",
  ]
}

test "second thoughts: a run is only suspended if it's still held or outranked" {
  var farm = Farm.new()
  survey = farm.start(farm.survey)
  first = farm.request_look(1)
  farm.machine.cancel(first)
  farm.machine.hold(survey)
  farm.machine.release(survey)
  expect farm.fly_until("photograph (50, 0)") == ["canceled look", "photograph (50, 0)"]

  second = farm.request_look(1)
  expect farm.fly_until("zoom 4x") == ["suspended survey", "height 30 m", "exited high", "zoom 4x"]
  farm.machine.cancel(second)
  expect farm.fly_until("finished survey") == [
    "entered zoomed",
    "canceled look",
    "zoom 1x",
    "exited zoomed",
    "height 60 m",
    "entered high",
    "resumed survey",
    "photograph (100, 0)",
    "finished survey",
  ]
}

test "two runs take turns" {
  var farm = Farm.new()
  plot_mission = farm.add_plot()
  survey = farm.start(farm.survey)
  plot = farm.machine.request(plot_mission, 1, plot_corner)
  var log = farm.fly_until("photograph (200, 200)")
  farm.machine.set_urgency(survey, 2)
  log += farm.fly_until("photograph (50, 0)")
  farm.machine.set_urgency(survey, 1)
  log += farm.fly_until("photograph (200, 205)")
  farm.machine.hold(plot)
  log += farm.fly_until("none")
  farm.machine.release(plot)
  log += farm.fly_until("none")

  high = Settings { height: 60 }
  zoomed = Settings { zoom: 4 }
  photos: List<(i32, i32, Settings)> = [
    (0, 0, high),
    (200, 200, zoomed),
    (50, 0, high),
    (205, 200, zoomed),
    (200, 205, zoomed),
    (100, 0, high),
    (205, 205, zoomed),
  ]

  expect farm.drone.photos.map(photo => (photo.place.east, photo.place.north, photo.settings))
    == photos
  expect log.count(line => line == "land") == 2
}

test "a release doesn't interrupt an equal" {
  var farm = Farm.new()
  plot_mission = farm.add_plot()
  survey = farm.start(farm.survey)
  plot = farm.machine.request(plot_mission, 0, plot_corner)
  look = farm.request_look(0)
  farm.machine.hold(survey)
  var log = farm.fly_until("photograph (200, 200)")
  farm.machine.release(survey)
  farm.machine.release(plot)
  farm.machine.set_urgency(look, 0)
  expect farm.machine.runs()
    == [status(plot, :running), status(look, :unstarted), status(survey, :suspended)]

  log += farm.fly_until("none")
  expect log.filter(line => line.starts_with("finished"))
    == ["finished plot", "finished look", "finished survey"]
  expect not log.has("suspended plot") and log.count(line => line == "land") == 1
}

test "a held run stays held, whatever its urgency" {
  var farm = Farm.new()
  survey = farm.start(farm.survey)
  farm.machine.hold(survey)
  farm.machine.set_urgency(survey, each(Int.min_value(), Int.max_value()))
  expect farm.fly_until("none") == leaving_after("suspended survey")
  expect farm.request_look(0).number == 1
}

test "a running run that's held and released gives way to an equal" {
  var farm = Farm.new()
  survey = farm.start(farm.survey)
  farm.request_look(0)
  farm.machine.hold(survey)
  farm.machine.release(survey)
  expect farm.fly_until("started look").first() == "suspended survey"
}

test "a run that's held on the way up doesn't start" {
  var farm = Farm.new()
  farm.start(farm.survey)
  _ = farm.fly_until("none")
  look = farm.request_look(0)
  _ = farm.fly_until("start camera")
  farm.machine.hold(look)
  expect farm.fly_until("none") == ["entered camera"] + coming_down + ["none"]
  farm.machine.release(look)
  expect farm.fly_until("started look") == going_up + ["zoom 4x", "entered zoomed", "started look"]
}

test "no new entry begins for a canceled run" {
  var farm = Farm.new()
  farm.start(farm.survey)
  _ = farm.fly_until("none")
  look = farm.request_look(0)
  expect farm.fly_until("take off") == ["take off"]
  farm.machine.cancel(look)
  expect farm.fly_until("none")
    == ["entered flight", "canceled look", "fly to (0, 0)", "land", "exited flight", "none"]
}

test "after the last photo, a held run finishes" {
  var farm = Farm.new()
  survey = farm.start(farm.survey)
  _ = farm.fly_until("photograph (100, 0)")
  farm.machine.hold(survey)
  expect farm.fly_until("none") == leaving_after("finished survey")
  expect farm.machine.runs().is_empty()
}

test "after the last photo, a canceled run doesn't finish" {
  var farm = Farm.new()
  survey = farm.start(farm.survey)
  _ = farm.fly_until("photograph (100, 0)")
  farm.machine.cancel(survey)
  expect farm.fly_until("none") == leaving_after("canceled survey")
  expect farm.machine.runs().is_empty()
}

fn Farm.shift(edit self, run: Run, east: i32, north: i32) {
  @machine.shift(run, Point { east, north })
}

fn photos_in(log: [Text]) -> Text {
  log.filter_map(line => line.strip_prefix("photograph ")).join(" ")
}

const shifted_photos: List<Text> = ["photograph (52, -1)", "photograph (102, -1)"]

test "off the rows: a shift moves the rest of the photos, and not the flight home" {
  var farm = Farm.new()
  survey = farm.start(farm.survey)
  farm.shift(survey, 2, -1)
  expect farm.fly_until("none") == shifted_photos + leaving_after("finished survey")
}

test "a shift during a battery change leaves the routines alone" {
  var farm = Farm.new()
  survey = farm.start(farm.survey)
  battery = farm.machine.request(farm.battery, urgency: 1)
  expect farm.fly_until("fly to (0, 0)") == [
    "suspended survey", "height 30 m", "exited high", "stop camera", "exited camera",
    "fly to (0, 0)",
  ]

  farm.shift(survey, 2, -1)
  farm.shift(battery, 7, 7)
  expect farm.fly_until("finished battery")
    == ["land", "exited flight", "started battery", "swap battery", "finished battery"]
  expect farm.fly_until("resumed survey") == going_up + climbing + ["resumed survey"]
  expect farm.fly_until("none") == shifted_photos + leaving_after("finished survey")
}

test "shifts add up, and a run needn't have any points left" {
  var farm = Farm.new()
  survey = farm.start(farm.survey)
  farm.shift(survey, 2, -1)
  farm.shift(survey, 3, 4)
  farm.shift(survey, 0, 0)
  expect farm.fly_until("photograph (55, 3)") == ["photograph (55, 3)"]
  farm.shift(survey, -5, -3)
  expect farm.fly_until("photograph (100, 0)") == ["photograph (100, 0)"]
  farm.shift(survey, 9, 9)
  expect farm.fly_until("none") == leaving_after("finished survey")
}

test "a shift moves one run of several, which keeps its place" {
  var farm = Farm.new()
  survey = farm.start(farm.survey)
  first = farm.request_look(0)
  second = farm.request_look(0)
  farm.shift(first, 10, 10)
  farm.shift(survey, 0, 1)
  expect farm.machine.runs()
    == [status(survey, :running), status(first, :unstarted), status(second, :unstarted)]

  farm.request_look(0)
  log = farm.fly_until("none")
  expect photos_in(log) == "(50, 1) (100, 1) (13, 14) (3, 4) (3, 4)"
  expect not log.any(line => line.starts_with("suspended"))
}

test "a run that's held partway along a row stays held when it's shifted" {
  var farm = Farm.new()
  plot_mission = farm.add_plot()
  farm.start(farm.survey)
  plot = farm.machine.request(plot_mission, 1, plot_corner)
  _ = farm.fly_until("photograph (200, 200)")
  farm.machine.hold(plot)
  _ = farm.fly_until("none")
  farm.shift(plot, -300, 1)
  expect farm.machine.runs() == [status(plot, :suspended, urgency: 1, is_held: true)]
  expect farm.machine.next() is none

  farm.machine.release(plot)
  expect photos_in(farm.fly_until("none")) == "(-95, 201) (-100, 206) (-95, 206)"
}

test "a flight is shifted too" {
  var farm = Farm.new()
  posts = farm.add_mission(
    "fence",
    [farm.flight],
    [:act(:fly_to(Point { east: 10 })), :act(:fly_to(Point { east: 10, north: 20 }))],
  )

  farm.start(farm.survey)
  fence = farm.machine.request(posts, 1, Point { east: 100, north: 100 })
  _ = farm.fly_until("fly to (110, 100)")
  farm.shift(fence, -4, 6)
  expect farm.fly_until("photograph (50, 0)") == [
    "fly to (106, 126)", "finished fence", "start camera", "entered camera", "height 60 m",
    "entered high", "resumed survey", "photograph (50, 0)",
  ]
}

// Tries the control on a copy of the farm, which then has to go on just as the farm does.
fn Farm.expect_refusal(self, control: Control, run: Run, refusal: Refusal = :unknown_run) {
  var tried = copy self, untried = copy self
  expect control.apply(edit tried.machine, run) fails refusal
  expect tried.machine.runs() == untried.machine.runs()
  expect tried.fly_until("none") == untried.fly_until("none")
}

test "a run that's over, or isn't from this machine, is refused" {
  control = each(
    Control.cancel,
    :hold,
    :release,
    :set_urgency(0),
    :set_urgency(5),
    :shift(Point { east: 1, north: 1 }),
    :shift(Point {}),
    :shift(Point { east: i32.max_value() }),
  )
  var farm = Farm.new()
  survey = farm.start(farm.survey)
  finished = farm.request_look(1)
  _ = farm.fly_until("finished look")
  farm.expect_refusal(control, finished)

  canceled = farm.request_look(0)
  farm.machine.cancel(canceled)
  farm.expect_refusal(control, canceled)
  expect farm.fly_until("canceled look") == ["canceled look"]
  farm.expect_refusal(control, canceled)

  farm.expect_refusal(control, Run { ..survey, number: each(99, -1) })
  farm.expect_refusal(control, Run { ..survey, mission: farm.look })
}

test "a shift that's too far is refused, whether the run is running or waiting" {
  var farm = Farm.new()
  survey = farm.start(farm.survey)
  look = farm.request_look(0)
  farm.expect_refusal(
    :shift(Point { east: i32.max_value(), north: 1 }),
    each(survey, look),
    :too_far,
  )
}
