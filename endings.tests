// Checks 0 and 1 fail at tick 7, 2 fails at tick 0, and 3 is done.
fn sample() -> Endings {
  var endings = Endings.new()
  endings.set_failed(1, 7)
  endings.set_failed(0, 7)
  endings.set_failed(2, 0)
  endings.set_done(3)
  endings
}

fn beside(prerequisite: Size) -> Dependency { Dependency { prerequisite, waits: false } }
fn after(prerequisite: Size) -> Dependency { Dependency { prerequisite, waits: true } }

fn fault_for(needs: [Dependency]) -> Fault? { sample().first_fault(needs) }

test fault_for {
  []                     => none
  [after(3), beside(4)]  => none
  [beside(1), beside(0)] => Fault { at: 7, culprit: 0 }
  [beside(0), beside(2)] => Fault { at: 0, culprit: 2 }
  [beside(2), after(1)]  => Fault { at: before_root, culprit: 1 }
  [after(2), after(1)]   => Fault { at: before_root, culprit: 1 }
}

test "blame passes down a chain, but not through a check that had ended" {
  var endings = sample()
  for check in [1, 3, 4] { endings.settle(check, [beside(0)]) }
  endings.settle(5, [after(4)])
  expect endings.fault_of(1) == Fault { at: 7, culprit: 1 }
  expect endings.fault_of(3) is none
  expect endings.fault_of(5) == Fault { at: before_root, culprit: 0 }
}

test "a stretch moves only the faults of earlier passes" {
  var endings = sample(), stretch = Stretch.new()
  stretch.insert(1, 4)
  endings.stretch(stretch, 1, [0, 1, 0, 0])
  expect [0, 1, 2].filter_map(check => endings.fault_of(check)?.at) == [11, 7, 0]
}
