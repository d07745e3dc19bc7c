import ./bench { at }

// Each record's tick is its number.
fn batch(first: RecordNumber, size: Size) -> Batch {
  Batch { trace: 7, first, records: List.filled_by(size, i => at(first + i, :clock)) }
}

fn Sequencer.drain(edit self, now: MonotonicTime) -> List<Int> {
  var numbers = List<Int>()
  while @pop(now) is some(delivery) {
    for i, record in delivery.records {
      expect record.tick == delivery.first + i
      numbers.push(record.tick)
    }
  }

  numbers
}

fn Sequencer.arrive(edit self, take batch: Batch, now: MonotonicTime) -> List<Int> {
  @push(batch, now)
  @drain(now)
}

type Small = Int where 0 <= it < 12

test "datagrams in any order, repeated or overlapping, give each record once" (
  sent: List<(Small, Small)>,
) {
  now = Clock.monotonic()
  var sequencer = Sequencer(), passed = List<Int>(), expected = Set<Int>()
  for (first, extra) in sent {
    passed.append(sequencer.arrive(batch(first, 1 + extra % 4), now))
    for number in first..=first + extra % 4 { expected.add(number) }
  }

  passed.append(sequencer.drain(now + patience))
  expect passed == expected.keys().sorted()
  expect sequencer.lost == (passed.last() else -1) + 1 - passed.size
}

test "repeats change neither which records are passed on nor when, and are all ignored" (
  sent: List<(Small, Small, Small, Small)>,
) {
  var now = Clock.monotonic(), once = Sequencer(), often = Sequencer(), repeated = 0
  for at, (first, extra, pause, choice) in sent {
    expect often.arrive(batch(first, 1 + extra % 4), now)
      == once.arrive(batch(first, 1 + extra % 4), now)

    now += 20ms * pause
    expect often.drain(now) == once.drain(now)

    (earlier, more, _, _) = sent[at - choice % (at + 1)]
    for _ in 0..[0, 1, 2, max_held][choice % 4] {
      expect often.arrive(batch(earlier, 1 + more % 4), now) == []
      repeated += 1 + more % 4
    }
  }

  expect often.drain(now + patience) == once.drain(now + patience)
  expect often.lost == once.lost and often.ignored == once.ignored + repeated
}

test "a missing datagram is waited for, then lost, and ignored if it comes after all" {
  now = Clock.monotonic()
  var sequencer = Sequencer()
  expect sequencer.arrive(batch(2, 1), now) == []
  expect sequencer.drain(now + 199ms) == []
  expect sequencer.drain(now + 200ms) == [2]
  expect sequencer.arrive(batch(0, 2), now + 201ms) == []
  expect (sequencer.received, sequencer.lost, sequencer.ignored) == (1, 2, 2)
}

test "the wait ends early if too many datagrams are held" {
  now = Clock.monotonic()
  var sequencer = Sequencer()
  for first in 1..=1024 { expect sequencer.arrive(batch(first, 1), now) == [] }
  expect sequencer.arrive(batch(1025, 1), now).size == 1025
}
