// Only scopes may change flight and the camera, and each has to leave them as it found them.
import missions { Drone, Machine, MissionId, Point, RoutineId, Scope, ScopeId, Script }

data Field { script: Script, flight: ScopeId, camera: ScopeId, photo: RoutineId, row: RoutineId }

fn Field.new() -> Field {
  var script = Script.new()
  flight = script.add_scope(Scope { name: "flight", entry: [:take_off], exit: [:land] })
  camera = script.add_scope(Scope { name: "camera", entry: [:start_camera], exit: [:stop_camera] })
  photo = script.add_routine([:act(:photograph(Point {}))])
  row = script.add_routine([:repeat(3, Point { east: 50 }, photo)])
  Field { script, flight, camera, photo, row }
}

fn Field.add_inside(edit self, scopes: [ScopeId], routine: RoutineId) -> MissionId {
  @script.add_mission("", [:inside(scopes, routine)])
}

// Has a drone obey every command. The urgent mission is requested after the survey's first photo.
fn Field.fly(self, survey: MissionId, urgent: MissionId) -> Drone {
  var machine = Machine.new(@script), drone = Drone.new(1000)
  machine.request(survey)
  while machine.next_command() is some(command) {
    drone.obey(command)
    if command == :act(:photograph(Point {})) {
      machine.request(urgent, urgency: 1, origin: Point { east: 3, north: 4 })
    }
  }

  drone
}

fn fly_look_that_stops_the_camera() -> Drone {
  var field = Field.new()
  survey = field.add_inside([field.flight, field.camera], field.row)
  look = field.script.add_routine([:call(field.photo), :act(:stop_camera)])
  field.fly(survey, field.add_inside([field.flight, field.camera], look))
}

fn fly_survey_that_starts_the_camera() -> Drone {
  var field = Field.new()
  row = field.script.add_routine([:act(:start_camera), :call(field.row)])
  look = field.script.add_routine([:call(field.photo), :act(:stop_camera)])
  field.fly(field.add_inside([field.flight], row), field.add_inside([field.flight], look))
}

fn fly_scope_that_leaves_the_camera_off() -> Drone {
  var field = Field.new()
  survey = field.add_inside([field.flight, field.camera], field.row)
  blind = field.script.add_scope(Scope { name: "blind", entry: [:stop_camera] })
  nothing = field.script.add_routine([])
  field.fly(survey, field.add_inside([field.flight, field.camera, blind], nothing))
}

fn fly_survey_that_takes_off() -> Drone {
  var field = Field.new()
  survey =
    field.script.add_mission("", [:act(:take_off), :inside([field.camera], field.row), :act(:land)])
  field.fly(survey, field.script.add_mission("", [:act(:swap_battery)]))
}

expect fly_look_that_stops_the_camera() fails :needs_scope
expect fly_survey_that_starts_the_camera() fails :needs_scope
expect fly_scope_that_leaves_the_camera_off() fails :unbalanced_scope
expect fly_survey_that_takes_off() fails :needs_scope
