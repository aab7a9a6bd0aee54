// Telling the machine that an action wasn't done, on a drone whose battery can't last a survey.
import missions { Drone, Machine, MissionId, Photo, Point, Scope, Script, Settings }

const going_up: List<Text> = [
  "take off", "entered flight", "start camera", "entered camera", "height 60 m", "entered high",
]

const coming_down: List<Text> = [
  "height 30 m", "exited high", "stop camera", "exited camera", "fly to (0, 0)", "land",
  "exited flight",
]

const battery_change: List<Text> =
  coming_down + ["started battery", "swap battery", "finished battery"] + going_up

type Field { machine: Machine, drone: Drone, survey: MissionId, battery: MissionId }

fn Field.new(full_charge: u32) -> Field {
  var script = Script.new()
  flight =
    script.add_scope(Scope { name: "flight", entry: [:take_off], exit: [:fly_to(Point {}), :land] })
  camera = script.add_scope(Scope { name: "camera", entry: [:start_camera], exit: [:stop_camera] })
  high = script.add_scope(Scope { name: "high", settings: [:height(60)] })

  two_photos = script.add_routine([
    :act(:photograph(Point { east: 100 })),
    :act(:photograph(Point { east: -100 })),
  ])
  three_photos = script.add_routine([:call(two_photos), :act(:photograph(Point { east: -50 }))])
  survey = script.add_mission("survey", [:inside([flight, camera, high], three_photos)])
  battery = script.add_mission("battery", [:act(:swap_battery)])
  Field { machine: Machine.new(script), drone: Drone.new(full_charge), survey, battery }
}

// Returns the events up to and including `last`, and has the drone obey the commands. Having no
// next event is logged as "none", and a command that the drone refuses as "refused" and its words.
fn Field.fly_until(edit self, last: Str) -> List<Text> {
  var log = List<Text>()
  while log.last() != last {
    event = @machine.next() else return log + ["none"]
    if event is :command(command) {
      @drone.obey(command) catch :battery_too_low {
        log.push("refused {command}")
        continue
      }
    }

    log.push(@machine.describe(event))
  }

  log
}

// Reports the latest action and requests an urgent battery change, in each order.
fn Field.report_and_change_battery(edit self) {
  is_report_first = each(true, false)
  if is_report_first { @machine.report_not_done() }
  @machine.request(@battery, urgency: 1)
  if not is_report_first { @machine.report_not_done() }
}

fn high_photos(easts: [i32]) -> List<Photo> {
  easts.map(east => Photo { place: Point { east }, settings: Settings { height: 60 } })
}

test "the lost photo: a refused photo is taken after the battery change" {
  var field = Field.new(250)
  field.machine.request(field.survey)
  _ = field.fly_until("refused photograph (-100, 0)")
  field.report_and_change_battery()
  log = field.fly_until("none")

  expect field.drone.photos == high_photos([100, -100, -50])
  expect log
    == ["suspended survey"]
      + battery_change
      + ["resumed survey", "photograph (-100, 0)", "photograph (-50, 0)", "finished survey"]
      + coming_down
      + ["none"]
  expect not field.drone.is_flying and field.drone.place == Point {} and field.drone.charge == 50
}
