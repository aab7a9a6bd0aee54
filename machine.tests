test "nothing is kept of a run that has been announced as over, even while others stay held" {
  var script = Script.new()
  leg = script.add_routine([:act(:fly_to(Point {}))])
  row = script.add_mission("", [:repeat(3, Point { north: 1 }, leg)])

  var machine = Machine.new(script)
  for round in 0..100 {
    run = machine.request(row)
    for _ in 0..round % 3 { _ = machine.next_command() }
    if round % 10 == 0 { machine.hold(run) }
    if round % 4 == 0 { machine.cancel(run) }
    while machine.next() is not none {}
  }

  expect machine.waiting.size == 5 and machine.queue.standings.size == 5
  expect machine.runs().size == 5 and machine.canceled.is_empty() and machine.current is none
}
