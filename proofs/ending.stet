// Why each run ends once: the observer's rules only let it go from a place in the queue to the log
// of ended runs, either directly or by way of being canceled.

part of proved

// Each accepted run has a place, or is waiting for the news that it's canceled, or has ended.
spec fn RunLog.agrees_with(self, observer: Observer) -> Bool {
  every run in @accepted { run.number < observer.requests }
    and every run, place in observer.places { not place.is_held or @is_held.get(run) == true }
    and every run: Run {
      Int(observer.places.has(run)) + observer.canceled.count_of(run) + @ended.count_of(run)
        == Int(@accepted.has(run))
    }
}

proof fn run_log_follows(
  log: RunLog,
  earlier: Session,
  now: Session,
  outcome: Outcome,
  script: Script,
) {
  require log.agrees_with(earlier.observer), now.follows(earlier, outcome, script)
  claim log.after(outcome).agrees_with(now.observer)
}
