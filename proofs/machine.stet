// The terms in which a Machine's claims describe its state.

part of machine

spec fn Machine.can_run(self, job: Job) -> Bool {
  job.run.number < @requests
    and @stack.can_run(job.top, max_reach - job.origin.extent(), @script, @tree)
}

spec fn Machine.are_apart(self, a: Job, b: Job) -> Bool {
  a.run.number != b.run.number
    and if goes_before(a, b) {
      @stack.is_above(a.top, b.top)
    } else {
      @stack.is_above(b.top, a.top)
    }
}

// Where a job that isn't running will start or resume.
spec fn Job.destination(self) -> NodeId { @suspended_in else @top.node }

// The drone is in the mission's scopes, and perhaps in some more that the mission has just closed.
spec fn Machine.is_in_mission(self) -> Bool {
  @exits_left == 0
    and @entries_left.is_empty()
    and @current is some(job)
    and @tree.is_inside(@winder.target(@tree), job.top.node)
}

// What's left of the switch is the shortest way to the current job, or else out of every scope.
spec fn Machine.is_in_switch(self) -> Bool {
  from = @winder.target(@tree)
  job = @current else return @tree.is_route(from, @exits_left, @entries_left, root)
  @tree.is_route(from, @exits_left, @entries_left, job.destination())
    and @tree.is_inside(job.destination(), job.top.node)
}
