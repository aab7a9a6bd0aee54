// What a drone can be told: actions to take, and settings to hold.

// A place, or a step from one place to another, in meters.
pub data Point { east: i32 = 0, north: i32 = 0 }

pub type Band = visible | infrared | thermal

pub data Settings {
  height: u16 = 30,  // In meters above the ground, while the drone flies.
  speed: u8 = 10,    // In meters a second.
  zoom: u8 = 1,
  band: Band = :visible,
}

// A value for one field of Settings.
pub type Setting = height(u16) | speed(u8) | zoom(u8) | band(Band)

// No action changes a setting. Only scopes do, so the machine can always put the old value back.
pub type Action =
  | take_off
  | land
  | fly_to(Point)
  | start_camera
  | stop_camera
  // Flies to the point and takes a photo. It's one action so that nothing can come between the two.
  | photograph(Point)
  | swap_battery

pub type Command = act(Action) | set(Setting)

// The distance from (0, 0) along the longer axis.
internal spec fn Point.extent(self) -> Int {
  claim result >= 0

  max(max(Int(@east), -Int(@east)), max(Int(@north), -Int(@north)))
}

internal spec fn Action.extent(self) -> Int {
  if self is :fly_to(point) | :photograph(point) { point.extent() } else { 0 }
}

// Whether the action leaves flight and the camera as they are.
internal spec fn Action.is_neutral(self) -> Bool {
  self is :fly_to(_) | :photograph(_) | :swap_battery
}

// A sum of points, which has no limit.
internal spec data Total { east: Int = 0, north: Int = 0 }

internal spec fn Total.plus(self, point: Point) -> Total {
  Total { east: @east + point.east, north: @north + point.north }
}

internal spec fn Point.total(self) -> Total { Total {}.plus(self) }

// Whether this is `earlier`, with its point moved by `offset`.
internal spec fn Action.is_moved_from(self, earlier: Action, offset: Total) -> Bool {
  match (earlier, self) {
    (:fly_to(from), :fly_to(to)) | (:photograph(from), :photograph(to)) =>
      to.total() == offset.plus(from)
    else => self == earlier
  }
}

internal fn Point.longer_axis(self) -> Int { max(Int(@east).abs(), Int(@north).abs()) }

internal fn Point.plus(self, other: Point) -> Point {
  Point { east: @east + other.east, north: @north + other.north }
}

internal fn Point.checked_plus(self, other: Point) -> Point? {
  Point { east: try @east.checked_add(other.east), north: try @north.checked_add(other.north) }
}

internal fn Point.times(self, count: u32) -> Point {
  Point { east: i32(Int(@east) * count), north: i32(Int(@north) * count) }
}

internal fn Action.moved_by(self, offset: Point) -> Action {
  match self {
    :fly_to(point) => :fly_to(point.plus(offset))
    :photograph(point) => :photograph(point.plus(offset))
    :take_off | :land | :start_camera | :stop_camera | :swap_battery => self
  }
}

pub fn Settings.apply(edit self, setting: Setting) {
  claim self == (old self).changed_by(setting)

  match setting {
    :height(meters) => @height = meters
    :speed(speed) => @speed = speed
    :zoom(zoom) => @zoom = zoom
    :band(band) => @band = band
  }
}

pub spec fn Settings.changed_by(self, setting: Setting) -> Settings {
  match setting {
    :height(height) => Settings { ..self, height }
    :speed(speed) => Settings { ..self, speed }
    :zoom(zoom) => Settings { ..self, zoom }
    :band(band) => Settings { ..self, band }
  }
}

pub spec fn Settings.overridden_by(self, overrides: [Setting]) -> Settings {
  last = overrides.last() else return self
  @overridden_by(overrides[..overrides.size - 1]).changed_by(last)
}

// Returns the next setting to send to a drone that has these settings and should have `wanted`.
internal fn Settings.next_change(self, wanted: Settings) -> Setting? {
  claim (result is none) == (self == wanted)
  claim if result is some(setting) { wanted.includes(setting) and not @includes(setting) }

  if @height != wanted.height { return :height(wanted.height) }
  if @speed != wanted.speed { return :speed(wanted.speed) }
  if @zoom != wanted.zoom { return :zoom(wanted.zoom) }
  if @band != wanted.band { return :band(wanted.band) }
  none
}

spec fn Settings.includes(self, setting: Setting) -> Bool {
  match setting {
    :height(meters) => @height == meters
    :speed(speed) => @speed == speed
    :zoom(zoom) => @zoom == zoom
    :band(band) => @band == band
  }
}

Point is Shown {
  fn text(self) -> Text { "({@east}, {@north})" }
}

Command is Shown {
  fn text(self) -> Text {
    match self {
      :act(:take_off) => "take off"
      :act(:land) => "land"
      :act(:fly_to(point)) => "fly to {point}"
      :act(:start_camera) => "start camera"
      :act(:stop_camera) => "stop camera"
      :act(:photograph(point)) => "photograph {point}"
      :act(:swap_battery) => "swap battery"
      :set(:height(meters)) => "height {meters} m"
      :set(:speed(speed)) => "speed {speed} m/s"
      :set(:zoom(zoom)) => "zoom {zoom}x"
      :set(:band(band)) => "band {band.name}"
    }
  }
}
