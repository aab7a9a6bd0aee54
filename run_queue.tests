import ./script { MissionId }

fn run(number: Int) -> Run { Run { mission: MissionId(0), number } }

fn queue_of(urgencies: [Int]) -> RunQueue {
  var queue = RunQueue.new()
  for number, urgency in urgencies { queue.add(run(number), urgency) }
  queue
}

// Removes the first run until there's none, and returns their numbers.
fn RunQueue.drain(edit self) -> List<Int> {
  var numbers = List<Int>()
  while @first is some(first) {
    numbers.push(first.number)
    @remove(first)
  }

  numbers
}

test "the most urgent run is first, or the earliest of those that tie" {
  var queue = queue_of([0, Int.min_value(), Int.max_value(), 0, Int.min_value(), 0])
  queue.remove(run(3))
  expect queue.drain() == [2, 0, 5, 1, 4]
}
