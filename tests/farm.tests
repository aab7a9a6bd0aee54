// The farm on which every worked case is flown. Make a Farm, add any scopes and missions that only
// your case needs, request a run from its machine, and compare what `fly_until` returns.
import missions {
  Drone, Machine, MissionId, Photo, Point, RoutineId, Run, Scope, ScopeId, Script, Settings, Step,
}

pub const flight_scope = Scope {
  name: "flight",
  entry: [:take_off],
  exit: [:fly_to(Point {}), :land],
}

pub const camera_scope = Scope { name: "camera", entry: [:start_camera], exit: [:stop_camera] }

// The events that enter and exit `flight` and `camera`.
pub const going_up: List<Text> = ["take off", "entered flight", "start camera", "entered camera"]

pub const coming_down: List<Text> = [
  "stop camera", "exited camera", "fly to (0, 0)", "land", "exited flight",
]

// The events that enter and exit `high`.
pub const climbing: List<Text> = ["height 60 m", "entered high"]
pub const descending: List<Text> = ["height 30 m", "exited high"]

pub data Farm {
  script: Script,
  machine: Machine,
  drone: Drone,
  flight: ScopeId,
  camera: ScopeId,
  high: ScopeId,
  zoomed: ScopeId,
  photo: RoutineId,
  swap_battery: RoutineId,
  // Photographs (0, 0), (50, 0) and so on, inside `flight`, `camera` and `high`.
  survey: MissionId,
  // Photographs (0, 0), inside `flight`, `camera` and `zoomed`.
  look: MissionId,
  // Swaps the battery, in no scope.
  battery: MissionId,
}

pub fn Farm.new(
  full_charge: u32 = u32.max_value(),
  defaults: Settings = Settings {},
  survey_photos: u32 = 3,
) -> Farm {
  var script = Script.new(defaults)
  flight = script.add_scope(flight_scope)
  camera = script.add_scope(camera_scope)
  high = script.add_scope(Scope { name: "high", settings: [:height(60)] })
  zoomed = script.add_scope(Scope { name: "zoomed", settings: [:zoom(4)] })

  photo = script.add_routine([:act(:photograph(Point {}))])
  swap_battery = script.add_routine([:act(:swap_battery)])
  row = script.add_routine([:repeat(survey_photos, Point { east: 50 }, photo)])
  survey = script.add_mission("survey", [:inside([flight, camera, high], row)])
  look = script.add_mission("look", [:inside([flight, camera, zoomed], photo)])
  battery = script.add_mission("battery", [:act(:swap_battery)])
  Farm {
    machine: Machine.new(script),
    drone: Drone.new(full_charge, script.defaults),
    script,
    flight,
    camera,
    high,
    zoomed,
    photo,
    swap_battery,
    survey,
    look,
    battery,
  }
}

// Adds a mission that takes the steps inside the scopes. A machine's script is fixed, so the farm
// gets a new machine, and this has to come before any request.
pub fn Farm.add_mission(edit self, name: Str, scopes: [ScopeId], steps: [Step]) -> MissionId {
  require @machine.runs().is_empty()

  body = @script.add_routine(steps)
  mission = @script.add_mission(name, [:inside(scopes, body)])
  @machine = Machine.new(@script)
  mission
}

// Requests a run at urgency 0, and flies until the event `last`.
pub fn Farm.start(edit self, mission: MissionId, last: Str = "photograph (0, 0)") -> ignorable Run {
  run = @machine.request(mission)
  _ = @fly_until(last)
  run
}

// Requests a look at (3, 4).
pub fn Farm.request_look(edit self, urgency: Int) -> ignorable Run {
  @machine.request(@look, urgency, Point { east: 3, north: 4 })
}

// Returns the events up to and including `last`, and has the drone obey the commands. Having no
// next event is logged as "none", and a command that the drone hasn't the charge for as "refused"
// and its words. Either fails the test unless it's `last`, and any other fault always does.
pub fn Farm.fly_until(edit self, last: Str) -> List<Text> {
  var log = List<Text>()
  while log.last() != last {
    line = @fly_one_event()
    if line == "none" or line.starts_with("refused") { expect line == last }
    log.push(line)
  }

  log
}

fn Farm.fly_one_event(edit self) -> Text {
  event = @machine.next() else return "none"
  if event is :command(command) {
    @drone.obey(command) catch :battery_too_low { return "refused {command}" }
  }

  @machine.describe(event)
}

// Photos that are taken inside `high`, so many meters east of (0, 0).
pub fn high_photos(easts: [i32]) -> List<Photo> {
  easts.map(east => Photo { place: Point { east }, settings: Settings { height: 60 } })
}
