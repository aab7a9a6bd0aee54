import ./script { MissionId }

fn run(number: Int) -> Run { Run { mission: MissionId(0), number } }

fn queue_of(urgencies: [Int]) -> RunQueue {
  var queue = RunQueue.new()
  for number, urgency in urgencies { queue.put(run(number), urgency) }
  queue
}

// Removes the first run until there's none, and returns their numbers.
fn RunQueue.drain(edit self) -> List<Int> {
  var numbers = List<Int>()
  while @first is some(first) {
    numbers.push(first.number)
    @remove(first)
  }

  numbers
}

test "the most urgent run is first, or the earliest of those that tie" {
  var queue = queue_of([0, Int.min_value(), Int.max_value(), 0, Int.min_value(), 0])
  queue.remove(run(3))
  expect queue.drain() == [2, 0, 5, 1, 4]
}

test "a held run is passed over, and one that's put again goes behind its equals" {
  var queue = queue_of([1, 0, 0, -1])
  queue.put(run(0), 1, is_held: true)
  queue.put(run(1), 0)
  expect queue.in_order() == [run(2), run(1), run(3), run(0)]
  expect queue.drain() == [2, 1, 3]
  expect queue.standings.keys() == [run(0)]
}
