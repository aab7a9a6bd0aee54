// The runs that aren't over, and the order in which they're chosen.

import sorted { SortedMap }
import ./events { Run }
import ./observer { Place, is_choice }

// Of two runs with the same urgency, the one with the lower `turn` goes first.
internal data Standing { urgency: Int, turn: Turn, is_held: Bool }

type Turn = Int where it >= 0

// The greatest is chosen. That puts an interruption at the end of a SortedMap, where it's cheapest.
type Rank = (Int, Int)

fn Standing.rank(self) -> Rank { (@urgency, -@turn) }

internal type RunQueue {
  internal readonly standings: Map<Run, Standing> = Map(),
  // The runs that aren't held.
  ready: SortedMap<Rank, Run> = SortedMap.new(),
  internal readonly next_turn: Turn = 0,
  // The run that should be flying. It's kept here because the machine asks at almost every event.
  internal readonly first: Run? = none,
}
  claim @ready.is_valid() and @first == @ready.entries().last()?.value
  claim every run, standing in @standings {
    standing.turn < @next_turn and (standing.is_held or @ready.get(standing.rank()) == run)
  }
  claim every entry in @ready.entries() {
    @standings.get(entry.value) is some(standing)
      and not standing.is_held
      and standing.rank() == entry.key
  }

internal spec fn RunQueue.agrees_with(self, places: SpecMap<Run, Place>) -> Bool {
  claim if result { is_choice(@first, places) }

  every run: Run { places.get(run) == @place_of(run) }
}

spec fn RunQueue.place_of(self, run: Run) -> Place? {
  standing = try @standings.get(run)
  Place { urgency: standing.urgency, is_held: standing.is_held, turn: standing.turn }
}

internal fn RunQueue.new() -> RunQueue { RunQueue {} }

// Adds a run, or moves it, so that it's behind the others of its urgency.
internal fn RunQueue.put(edit self, run: Run, urgency: Int, is_held: Bool = false) {
  claim @next_turn == old @next_turn + 1
  claim @standings.get(run) == Standing { urgency, turn: old @next_turn, is_held }
  claim every other: Run {
    other == run or @standings.get(other) == (old @standings).get(other)
  }

  standing = Standing { urgency, turn: @next_turn, is_held }
  @next_turn += 1
  if @standings.put(run, standing) is some(earlier) and not earlier.is_held {
    _ = @ready.remove(earlier.rank())
  }

  if not is_held { _ = @ready.put(standing.rank(), run) }
  @first = @ready.last()?.value
}

internal fn RunQueue.remove(edit self, run: Run) {
  proved require @standings.has(run)

  claim never panics
  claim not @standings.has(run)
  claim every other: Run {
    other == run or @standings.get(other) == (old @standings).get(other)
  }

  standing = @standings.swap_remove(run) else panic("the run is in the queue")
  if not standing.is_held { _ = @ready.remove(standing.rank()) }
  @first = @ready.last()?.value
}

// The runs that aren't held, in the order that they'd be chosen, and then the held ones by number.
internal fn RunQueue.in_order(self) -> List<Run> {
  held = @standings.filter((_, standing) => standing.is_held).keys()
  @ready.values().reversed() + held.sorted_by(run => run.number)
}
