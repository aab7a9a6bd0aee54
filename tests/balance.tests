// Only scopes may change flight and the camera, and each has to leave them as it found them.
import missions {
  Drone, Event, Machine, MissionId, Point, Refusal, RoutineId, Scope, ScopeId, Script, Step,
}

const flight_scope = Scope { name: "flight", entry: [:take_off], exit: [:land] }
const camera_scope = Scope { name: "camera", entry: [:start_camera], exit: [:stop_camera] }

data Field { script: Script, flight: ScopeId, camera: ScopeId, photo: RoutineId, row: RoutineId }

fn Field.new() -> Field {
  var script = Script.new()
  flight = script.add_scope(flight_scope)
  camera = script.add_scope(camera_scope)
  photo = script.add_routine([:act(:photograph(Point {}))])
  row = script.add_routine([:repeat(3, Point { east: 50 }, photo)])
  Field { script, flight, camera, photo, row }
}

fn Field.add_inside(edit self, scopes: [ScopeId], routine: RoutineId) -> MissionId {
  @script.add_mission("", [:inside(scopes, routine)])
}

data Flight { drone: Drone, commands: List<Text> = [], events: List<Event> = [] }

// Has a drone obey every command. The urgent mission is requested after the survey's first photo.
fn fly(script: Script, survey: MissionId, urgent: MissionId? = none) -> Flight {
  var machine = Machine.new(script), flight = Flight { drone: Drone.new(1000) }
  machine.request(survey)
  while machine.next() is some(event) {
    flight.events.push(event)
    :command(command) = event else continue
    flight.drone.obey(command)
    flight.commands.push("{command}")
    if command == :act(:photograph(Point {})) and urgent is some(mission) {
      machine.request(mission, urgency: 1, origin: Point { east: 3, north: 4 })
    }
  }

  flight
}

test "a step may not take off, land, or start or stop the camera" {
  var script = Script.new()
  step = Step.act(each(:take_off, :land, :start_camera, :stop_camera))
  expect script.add_routine([step]) fails :needs_scope
  expect script.add_mission("", [step]) fails :needs_scope
  expect script.add_routine([:act(:photograph(Point {})), step]) fails :needs_scope
  expect script.add_mission("", [:act(:swap_battery)]) succeeds
}

test "a scope has to leave flight and the camera as it found them" {
  var script = Script.new()
  scope = each(
    Scope { name: "", entry: [:stop_camera] },
    Scope { name: "", exit: [:land] },
    Scope { name: "", entry: [:take_off], exit: [:stop_camera] },
    Scope { name: "", entry: [:start_camera], exit: [:start_camera] },
    Scope { name: "", entry: [:take_off, :land, :take_off] },
  )

  expect script.add_scope(scope) fails :unbalanced_scope
}

test "a scope may land on entry, and take off on exit" {
  var field = Field.new()
  survey = field.add_inside([field.flight, field.camera], field.row)
  pause = field.script.add_scope(Scope {
    name: "pause",
    entry: [:stop_camera, :land],
    exit: [:take_off, :start_camera],
  })

  swap_battery = field.script.add_routine([:act(:swap_battery)])
  recharge = field.add_inside([field.flight, field.camera, pause], swap_battery)
  expect fly(field.script, survey, recharge).commands == [
    "take off",
    "start camera",
    "photograph (0, 0)",
    "stop camera",
    "land",
    "swap battery",
    "take off",
    "start camera",
    "photograph (50, 0)",
    "photograph (100, 0)",
    "stop camera",
    "land",
  ]
}

test "a scope may start and stop the camera in one routine, or have no routines" {
  var field = Field.new()
  expect field.script.add_scope(Scope { name: "empty" }) succeeds

  check = field.script.add_scope(Scope { name: "lens check", entry: [:start_camera, :stop_camera] })
  swap_battery = field.script.add_routine([:act(:swap_battery)])
  recharge = field.add_inside([check], swap_battery)
  expect fly(field.script, recharge).commands == ["start camera", "stop camera", "swap battery"]
}

test "a look that only photographs leaves the survey its photos" {
  var field = Field.new()
  survey = field.add_inside([field.flight, field.camera], field.row)
  look = field.add_inside([field.flight, field.camera], field.photo)
  flight = fly(field.script, survey, look)
  expect flight.drone.photos.size == 4
  expect flight.commands == [
    "take off",
    "start camera",
    "photograph (0, 0)",
    "photograph (3, 4)",
    "photograph (50, 0)",
    "photograph (100, 0)",
    "stop camera",
    "land",
  ]
}

test "the first step that's at fault gives the reason" {
  var field = Field.new()
  faults: List<(Step, Refusal)> = [
    (:repeat(3, Point { east: 2_000_000_000 }, field.photo), :too_far),
    (:act(:land), :needs_scope),
    (:call(RoutineId(9)), :unknown_id),
  ]

  (first, reason) = faults[each(0..3)]
  (second, _) = faults[each(0..3)]
  expect field.script.add_mission("", [first, second]) fails Refusal(given) and given == reason
  expect field.script.add_routine([first, second]) fails Refusal(given) and given == reason
}

fn offer_what_is_refused(edit script: Script) {
  steps: List<Step> = [:act(:swap_battery), :act(:land)]
  expect script.add_scope(Scope { name: "", exit: [:land] }) fails :unbalanced_scope
  expect script.add_routine(steps) fails :needs_scope
  expect script.add_mission("", steps) fails :needs_scope
}

test "what's refused changes nothing, and uses up no id" {
  var field = Field.new(), script = Script.new()
  survey = field.add_inside([field.flight, field.camera], field.row)

  offer_what_is_refused(edit script)
  expect script.add_scope(flight_scope) == field.flight
  offer_what_is_refused(edit script)
  expect script.add_scope(camera_scope) == field.camera
  offer_what_is_refused(edit script)
  expect script.add_routine([:act(:photograph(Point {}))]) == field.photo
  offer_what_is_refused(edit script)
  expect script.add_routine([:repeat(3, Point { east: 50 }, field.photo)]) == field.row
  offer_what_is_refused(edit script)
  expect script.add_mission("", [:inside([field.flight, field.camera], field.row)]) == survey

  expect fly(script, survey).events == fly(field.script, survey).events
}

test "a look can't stop the survey's camera" {
  var field = Field.new()
  expect field.script.add_routine([:call(field.photo), :act(:stop_camera)]) fails :needs_scope
}

test "a survey can't start the camera or take off in its own steps" {
  var field = Field.new()
  expect field.script.add_routine([:act(:start_camera), :call(field.row)]) fails :needs_scope
  expect field.script.add_mission("", [
    :act(:take_off),
    :inside([field.camera], field.row),
    :act(:land),
  ]) fails :needs_scope
}
