// The terms in which a Machine's claims describe its state.

part of machine

spec fn Machine.can_run(self, job: Job) -> Bool {
  job.run.number < @requests
    and @stack.can_run(job.top, max_reach - job.origin.extent(), @script, @tree)
}

spec fn Machine.are_apart(self, a: Job, b: Job) -> Bool {
  a.run.number != b.run.number
    and if goes_before(a, b) {
      @stack.is_above(a.top, b.top)
    } else {
      @stack.is_above(b.top, a.top)
    }
}
