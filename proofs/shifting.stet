// Why a run's points move by its shifts: its origin is always the one in the log, since only a
// shift moves it, and each of its actions is measured from there.

part of proved

spec fn OriginLog.describes(self, machine: Machine) -> Bool {
  every run: Run {
    if machine.origin_of(run) is some(origin) { @origins.get(run) == origin }
  }
}
