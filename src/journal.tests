import ./bench { high, job }
import ./charge { Charge, Share }
import ./run { Run, Start }

fn run_of(number: RunNumber, steps: Size) -> Entry {
  var made = Run(Start { actor: job(high, number), tick: 0, deadline: 0, record: 0 })
  for tick in 1..=steps {
    made.extend(tick, if tick % 2 == 0 { :working } else { :queued })
  }

  :run(Account(made))
}

test "a full journal drops its oldest runs, and counts them" {
  var journal = Journal()
  journal.add(run_of(1, steps: 0))
  filler = run_of(2, steps: 9989)
  for _ in 0..100 { journal.add(filler) }
  journal.add(run_of(3, steps: 80))
  expect journal.dropped == 0 and journal.find(high.id, 1) is not none

  journal.add(run_of(4, steps: 0))
  expect journal.dropped == 1 and journal.find(high.id, 1) is none
  expect journal.find(high.id, 4) is not none
}

test "a run is replaced where it stands, and one that was dropped stays dropped" {
  var journal = Journal()
  first = journal.add(run_of(1, steps: 0))
  filler = run_of(2, steps: 9990)
  for _ in 0..99 { journal.add(filler) }
  last = journal.add(filler)
  :run(newer) = run_of(3, steps: 0) else panic("it's a run")
  journal.replace(first, newer)
  expect journal.dropped == 1 and journal.find(high.id, 3) is none

  journal.replace(last, newer)
  expect journal.entries.at(99) == :run(newer) and journal.weight == 990_010
}

test "a run that has grown makes room for itself, but not in a report's copy" {
  var journal = Journal()
  filler = run_of(1, steps: 9990)
  for _ in 0..99 { journal.add(filler) }
  last = journal.add(run_of(2, steps: 0))
  :run(longer) = run_of(2, steps: 9991) else panic("it's a run")

  var listing = journal.brief_copy()
  listing.replace(last, longer)
  listing.add(run_of(3, steps: 9991))
  expect listing.dropped == 0 and listing.entries.at(last) == :brief(longer.summary)

  journal.replace(last, longer)
  expect journal.dropped == 1 and journal.entries.at(98) == :run(longer)
}

test "the oldest runs give up what they inherited at the limit, and none is dropped for it" {
  var journal = Journal()
  share = Share { charge: Charge { cause: :working }, ticks: 1 }
  shares = Frozen.of(List.filled(10_000, share))
  is_replaced = each(false, true)
  for number in 1..=201 {
    entry = run_of(u32(number), steps: 0)
    :run(plain) = entry else panic("it's a run")
    var heir = copy plain
    heir.inherited = shares
    if is_replaced { journal.replace(journal.add(entry), heir) } else { journal.add(:run(heir)) }
  }

  kept = List.filled_by(201, at => journal.find(high.id, u32(at + 1))?.inherited is not none)
  expect journal.dropped == 0 and kept == [false] + List.filled(200, true)
}
