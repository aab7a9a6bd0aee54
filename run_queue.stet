// The runs that aren't over, and the order in which they're chosen.

import sorted { SortedMap }
import ./events { Run }

// Of two runs with the same urgency, the one with the lower `turn` goes first.
internal data Standing { urgency: Int, turn: Turn }

type Turn = Int where it >= 0

// The greatest is chosen. That puts an interruption at the end of a SortedMap, where it's cheapest.
type Rank = (Int, Int)

fn Standing.rank(self) -> Rank { (@urgency, -@turn) }

internal type RunQueue {
  internal readonly standings: Map<Run, Standing> = Map(),
  ready: SortedMap<Rank, Run> = SortedMap.new(),
  internal readonly next_turn: Turn = 0,
  // The run that should be flying. It's kept here because the machine asks at almost every event.
  internal readonly first: Run? = none,
}
  claim @ready.is_valid() and @first == @ready.entries().last()?.value
  claim every run, standing in @standings {
    standing.turn < @next_turn and @ready.get(standing.rank()) == run
  }
  claim every entry in @ready.entries() {
    @standings.get(entry.value) is some(standing) and standing.rank() == entry.key
  }

internal fn RunQueue.new() -> RunQueue { RunQueue {} }

// Puts a new run behind the others of its urgency.
internal fn RunQueue.add(edit self, run: Run, urgency: Int) {
  proved require not @standings.has(run)

  standing = Standing { urgency, turn: @next_turn }
  @next_turn += 1
  @standings[run] = standing
  _ = @ready.put(standing.rank(), run)
  @first = @ready.last()?.value
}

internal fn RunQueue.remove(edit self, run: Run) {
  proved require @standings.has(run)

  claim never panics

  standing = @standings.swap_remove(run) else panic("the run is in the queue")
  _ = @ready.remove(standing.rank())
  @first = @ready.last()?.value
}
