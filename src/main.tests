// A scene runs the real main on a simulated network and clock. Here are the helpers for all of
// them, and the scenes about the network. The others are in scenes/, by subject.
import tasks
import server/scenarios { checkpoint, send_sigterm, udp_connect_to, wait, write_bytes }
import ./bench {
  at, datagram, datagram_of_kind, high, job, low, pathfinder, urgent, wake_kind, work,
}
import ./records { Actor, Record }
import ./scenes/replies { cut_off, pathfinder_explained }

with scenarios

pub fn with_collector(scenario: fn(), options: [Text] = []) {
  addresses: List<Text> = ["--records", "127.0.0.1:8091", "--reports", "127.0.0.1:8090"]
  scenarios.run(main, settings: addresses + options, scenario)
}

// Takes a millisecond, in which no reply may come.
fn send_bytes(bytes: [u8], from: Str = "bench") {
  udp_connect_to(from, 8091)
  expect write_bytes(from, bytes, 1ms).bytes().is_empty()
}

pub fn send(first: Int, batch: [Record], trace: u32 = 7) {
  send_bytes(datagram(trace, first, batch), "bench-{trace}")
}

// Sends records that follow a loss, and waits until it's been declared.
pub fn send_after_loss(first: Int, batch: [Record]) {
  send(first, batch)
  wait(250ms)
}

// Sends a trace's first records, loses the next one, and then sends some more.
pub fn send_around_loss(before: [Record], after: [Record]) {
  send(0, before)
  send_after_loss(before.size + 1, after)
}

pub fn ask(command: Str, from: Str = "engineer") -> List<Text> {
  write_bytes(from, "{command}\n", 1s).bytes().utf8_lossy().lines().map(line => copy line)
}

// Run 1 is ready at tick 0, and works until it goes to sleep.
fn work_then_sleep(deadline: Int, tick: Int) -> List<Record> {
  work(deadline) + [at(tick, :sleep(job(high)))]
}

fn send_wake(first: Int, tick: Int, actor: Actor) {
  send_bytes(datagram_of_kind(7, first, wake_kind, tick, actor), "bench-7")
}

// Task 4 takes lock 5 and sleeps, and task 1 waits for the lock. Task 4 has a `ready` at tick 5.
fn ready_while_holder_sleeps(holder: Actor, next: u32) -> List<Record> {
  [
    at(0, :switch(holder)),
    at(0, :acquire(holder, 5)),
    at(1, :sleep(holder)),
    at(2, :ready(job(high), 10)),
    at(2, :switch(job(high))),
    at(3, :wait(job(high), 5, urgent)),
    at(3, :switch(job(low, 0))),
    at(5, :ready(job(urgent, next), 10)),
    at(20, :clock),
  ]
}

test "each trace's records are counted, and so is a malformed datagram" {
  with_collector(() => {
    send(0, [at(1, :clock)], trace: 9)
    send(0, [at(1, :clock), at(2, :idle)])
    send_bytes("hello")
    expect ask("traces") == [
      "trace 7: tick 2, received 2, lost 0, ignored 0, contradictions 0",
      "trace 9: tick 1, received 1, lost 0, ignored 0, contradictions 0",
      "datagrams dropped: malformed 1, no room 0",
      "ok",
    ]
  })
}

test "a loss is declared even if the bench falls silent" {
  with_collector(() => {
    send_after_loss(3, [at(1, :clock)])
    expect ask("traces")[0] == "trace 7: tick 1, received 1, lost 3, ignored 0, contradictions 0"
  })
}

test "a sleep is no inversion, whatever runs meanwhile, and needs no wake" {
  has_wake = each(true, false)
  with_collector(() => {
    var story =
      work_then_sleep(deadline: 50, tick: 5) + [at(5, :switch(job(low, 0))), at(15, :idle)]
    if has_wake { story.push(at(20, :wake(high))) }
    send(0, story + [at(20, :switch(job(high))), at(25, :finish(job(high)))])
    expect ask("inversions 7") == ["ok"]
    expect ask("worst 7 1") == [
      "task 1 run 1: on time, ready at 0, deadline 50, response 25, margin 25, "
        + "working 10, interrupted 15, blocked 0, inverted 0",
      "  0..5 working",
      "  5..20 asleep",
      "  20..25 working",
      "ok",
    ]
  })
}

test "a run is interrupted from its wake on, and its sleep is a cause of its own" {
  with_collector(() => {
    send(0, work_then_sleep(deadline: 20, tick: 5))
    send(3, [
      at(10, :switch(job(urgent, 0))),
      at(20, :wake(high)),
      at(28, :switch(job(high))),
      at(30, :finish(job(high))),
    ])
    expect ask("worst 7 1") == [
      "task 1 run 1: late, ready at 0, deadline 20, response 30, margin -10, "
        + "working 7, interrupted 23, blocked 0, inverted 0",
      "  0..5 working",
      "  5..20 asleep",
      "  20..28 interrupted by task 4",
      "  28..30 working",
      "ok",
    ]
    expect ask("causes 7") == [
      "task 1: late 1, overdue 0, followed for 30",
      "  asleep: ticks 15, queued 0, inverted 0, runs 1, enough for 1",
      "  interrupted by task 4: ticks 8, queued 0, inverted 0, runs 1, enough for 0",
      "  working: ticks 7, queued 0, inverted 0, runs 1, enough for 0",
      "ok",
    ]
  })
}

test "a blockage says that its holder slept, and what ran meanwhile isn't blamed" {
  with_collector(() => {
    send(0, [
      at(0, :name(:task(4), "imu")),
      at(0, :switch(job(urgent, 0))),
      at(1, :acquire(job(urgent, 0), 5)),
      at(2, :sleep(job(urgent, 0))),
      at(3, :ready(job(high), 10)),
      at(3, :switch(job(high))),
      at(5, :wait(job(high), 5, urgent)),
      at(6, :switch(job(low, 0))),
      at(20, :wake(urgent)),
      at(20, :switch(job(urgent, 0))),
      at(22, :release(job(urgent, 0), 5)),
      at(22, :switch(job(high))),
      at(22, :acquire(job(high), 5)),
      at(24, :release(job(high), 5)),
      at(24, :finish(job(high))),
    ])
    expect ask("worst 7 1") == [
      "task 1 run 1: late, ready at 3, deadline 10, response 21, margin -11, "
        + "working 4, interrupted 0, blocked 17, inverted 0",
      "  3..5 working",
      "  5..20 blocked on lock 5 held by task 4 (imu), while task 4 (imu) slept",
      "  20..22 blocked on lock 5 held by task 4 (imu), while task 4 (imu) ran",
      "  22..24 working",
      "ok",
    ]
    expect ask("causes 7") == [
      "task 1: late 1, overdue 0, followed for 21",
      "  blocked on lock 5 held by task 4 (imu): "
        + "ticks 17, queued 0, inverted 0, runs 1, enough for 1",
      "    while task 4 (imu) slept: ticks 15",
      "    while task 4 (imu) ran: ticks 2",
      "  working: ticks 4, queued 0, inverted 0, runs 1, enough for 0",
      "ok",
    ]
  })
}

test "it's the last holder that slept, and a less urgent holder is still blamed" {
  with_collector(() => {
    send(0, [
      at(0, :switch(job(low, 0))),
      at(0, :sleep(job(low, 0))),
      at(0, :switch(job(urgent, 0))),
      at(0, :wait(job(urgent, 0), 6, low)),
      at(0, :ready(job(high), 10)),
      at(0, :switch(job(high))),
      at(0, :wait(job(high), 5, urgent)),
      at(4, :clock),
    ])
    expect ask("inversions 7")[1]
      == "  0..4 blocked on lock 5 held by task 4, which is blocked on lock 6 held by task 3, "
        + "while task 3 slept; INVERSION: task 3 has priority 10, below 30"
  })
}

test "a run behind one that's asleep is queued, and its ticks are charged to the sleep" {
  with_collector(() => {
    send(0, work_then_sleep(deadline: 10, tick: 2))
    send(3, [
      at(10, :ready(job(high, 2), 10)),
      at(18, :switch(job(high))),
      at(20, :finish(job(high))),
      at(20, :switch(job(high, 2))),
      at(23, :finish(job(high, 2))),
    ])
    expect ask("explain 7 1 2") == [
      "task 1 run 2: late, ready at 10, deadline 10, response 13, margin -3, "
        + "working 3, interrupted 10, blocked 0, inverted 0",
      "  10..20 interrupted by its own earlier run",
      "  20..23 working",
      "ok",
    ]
    expect ask("causes 7") == [
      "task 1: late 2, overdue 0, followed for 33",
      "  asleep: ticks 24, queued 8, inverted 0, runs 2, enough for 2",
      "  working: ticks 9, queued 2, inverted 0, runs 2, enough for 1",
      "ok",
    ]
  })
}

test "a run that sleeps past its deadline is a miss, with no inversion" {
  with_collector(() => {
    send(0, work_then_sleep(deadline: 10, tick: 2) + [at(4, :switch(job(low, 0))), at(30, :clock)])
    expect ask("misses 7") == [
      "task 1 run 1: open, ready at 0, deadline 10, followed for 30, already 20 overdue, "
        + "working 2, interrupted 28, blocked 0, inverted 0",
      "ok",
    ]
  })
}

test "if a loss may have hidden a holder's wake, it isn't said to have slept" {
  with_collector(() => {
    send(0, [at(0, :switch(job(urgent, 0))), at(0, :sleep(job(urgent, 0)))])
    send_after_loss(3, [
      at(0, :ready(job(high), 9)),
      at(0, :switch(job(high))),
      at(0, :wait(job(high), 5, urgent)),
      at(0, :switch(job(low, 0))),
      at(1, :clock),
    ])
    expect ask("explain 7 1 1")[1]
      == "  0..1 blocked on lock 5 held by task 4, which may be blocked too, while task 3 ran; "
        + "INVERSION: task 3 has priority 10, below 30"
  })
}

test "a wake with no sleep is harmless, but a sleep without the processor is a contradiction" {
  with_collector(() => {
    send(0, [
      at(0, :ready(job(high), 10)),
      at(0, :switch(job(high))),
      at(3, :wake(high)),
      at(5, :finish(job(high))),
    ])
    told = ask("worst 7 1")
    expect told[0].starts_with("task 1 run 1: on time,") and told[1..] == ["  0..5 working", "ok"]
    expect ask("traces")[0].ends_with("contradictions 0")

    send(4, [
      at(10, :ready(job(high, 2), 10)),
      at(10, :switch(job(urgent, 0))),
      at(12, :sleep(job(high, 2))),
    ])
    expect ask("incomplete 7")[0].starts_with("task 1 run 2: incomplete because a record contra")

    send_bytes(datagram_of_kind(7, first: 7, kind: 14, tick: 13, job(high, 0)))
    expect ask("traces") == [
      "trace 7: tick 12, received 7, lost 0, ignored 0, contradictions 1",
      "datagrams dropped: malformed 1, no room 0",
      "ok",
    ]
  })
}

test "a wake just before each ready hides no miss" {
  with_collector(() => {
    for i in 0..3 {
      run = job(high, u32(i + 1))
      tick = 100 * (i + 1)
      send_wake(4 * i, tick, run)
      send(4 * i + 1, [
        at(tick, :ready(run, 10)),
        at(tick, :switch(run)),
        at(tick + 45, :finish(run)),
      ])
    }

    late = "deadline 10, response 45, margin -35, working 45, interrupted 0, blocked 0, inverted 0"
    expect ask("traces")[0].ends_with("contradictions 0")
    expect ask("misses 7") == [
      "task 1 run 1: late, ready at 100, {late}",
      "task 1 run 2: late, ready at 200, {late}",
      "task 1 run 3: late, ready at 300, {late}",
      "ok",
    ]
  })
}

test "a wake that names a queued run ends its task's sleep, and is no contradiction" {
  with_collector(() => {
    send(0, work_then_sleep(deadline: 10, tick: 2))
    send(3, [at(2, :switch(job(low, 0))), at(10, :ready(job(high, 2), 10))])
    send_wake(5, 12, job(high, 2))
    send(6, [
      at(14, :switch(job(high))),
      at(15, :finish(job(high))),
      at(15, :switch(job(high, 2))),
      at(18, :finish(job(high, 2))),
    ])
    expect ask("traces")[0].ends_with("contradictions 0")
    expect ask("tasks 7")[0].starts_with("task 1: on time 1, late 1, incomplete 0,")
    expect ask("worst 7 1") == [
      "task 1 run 1: late, ready at 0, deadline 10, response 15, margin -5, "
        + "working 3, interrupted 12, blocked 0, inverted 2",
      "  0..2 working",
      "  2..12 asleep",
      "  12..14 interrupted by task 3; INVERSION: task 3 has priority 10, below 30",
      "  14..15 working",
      "ok",
    ]
  })
}

test "a wake doesn't make a miss of a run whose finish was lost" {
  with_collector(() => {
    send_around_loss(work(deadline: 10), [at(5, :idle)])
    send_wake(4, 100, job(high))
    expect ask("misses 7") == ["ok"]
    expect ask("incomplete 7") == [
      "task 1 run 1: {cut_off}, ready at 0, deadline 10, followed for 0, "
        + "working 0, interrupted 0, blocked 0, inverted 0",
      "ok",
    ]
  })
}

test "a ready ends its task's sleep in run 0, or in a run that has finished" {
  slept_in: u32 = each(0, 1)
  with_collector(() => {
    holder = job(urgent, slept_in)
    var story = List<Record>()
    if slept_in > 0 {
      story = [at(0, :ready(holder, 10)), at(0, :switch(holder)), at(0, :finish(holder))]
    }

    send(0, story + ready_while_holder_sleeps(holder, next: slept_in + 1))
    expect ask("explain 7 1 1") == [
      "task 1 run 1: open, ready at 2, deadline 10, followed for 18, already 8 overdue, "
        + "working 1, interrupted 0, blocked 17, inverted 15",
      "  2..3 working",
      "  3..5 blocked on lock 5 held by task 4, while task 4 slept",
      "  5..20 blocked on lock 5 held by task 4, while task 3 ran; "
        + "INVERSION: task 3 has priority 10, below 30",
      "ok",
    ]
    expect ask("explain 7 4 {slept_in + 1}")[1..]
      == ["  5..20 interrupted by task 3; INVERSION: task 3 has priority 10, below 40", "ok"]
  })
}

test "a ready doesn't end the sleep of a run that's going on" {
  with_collector(() => {
    send(0, [at(0, :ready(job(urgent), 10))] + ready_while_holder_sleeps(job(urgent), next: 2))
    expect ask("inversions 7") == ["ok"]
    expect ask("explain 7 1 1")[2..]
      == ["  3..20 blocked on lock 5 held by task 4, while task 4 slept", "ok"]
  })
}

test "a late datagram is waited for, however often those after it are repeated" {
  (copies, ignored) = each((1, 0), (3, 802), (10, 3609))
  with_collector(() => {
    send(0, [at(0, :ready(job(high), 1000))])

    // In turn these would take too long, and all at once they'd overflow the socket.
    _ = tasks.map_index(401 * copies, i => {
      _ = tasks.sleep(1ms * (i / 100))
      send(2 + i / copies, [at(1 + i / copies, :clock)])
    })

    send(1, [at(0, :switch(job(high)))])
    send(403, [at(500, :finish(job(high)))])
    expect ask("traces")[0]
      == "trace 7: tick 500, received 404, lost 0, ignored {ignored}, contradictions 0"
    expect ask("worst 7 1")[0]
      == "task 1 run 1: on time, ready at 0, deadline 1000, response 500, margin 500, "
        + "working 500, interrupted 0, blocked 0, inverted 0"
  })
}

test "benches send at once, backward and twice over, while an engineer asks" {
  with_collector(() => {
    story = pathfinder()
    _ = simulate(only: [], () => tasks.map_index(4, trace => {
      for first in reverse 0..story.size / 3 {
        if trace == 0 {
          expect ask("traces").last() == "ok"
          expect ask("causes 1").last() is some("ok" | "error: there's no such trace")
        } else {
          for _ in 0..2 { send(3 * first, story[3 * first..3 * first + 3], u32(trace)) }
        }
      }
    }))

    wait(250ms)
    for trace in 1..4 {
      expect ask("worst {trace} 1") == pathfinder_explained()
      expect ask("causes {trace}")[0] == "task 1: late 1, overdue 0, followed for 85"
    }
  })
}

test "a trace beyond the 256th is refused, until another is forgotten" {
  with_collector(() => {
    for trace in 0..=256 { send_bytes(datagram(u32(trace), 0, [at(1, :clock)])) }
    expect ask("traces")[256] == "datagrams dropped: malformed 0, no room 1"
    expect ask("forget 256") == ["error: there's no such trace"]
    expect ask("forget 0") == ["ok"] and ask("tasks 0") == ["error: there's no such trace"]
    send(0, [at(1, :clock)], trace: 256)
    expect ask("tasks 256") == ["ok"]
  })
}

test "a line that isn't a command closes the connection" {
  with_collector(() => {
    reply = write_bytes("engineer", "why\ntraces\n", 1s)
    expect reply.bytes() == "error: that isn't a command\n" and reply.is_closed()
  })
}

test "a line that's too long closes the connection" {
  with_collector(() => {
    reply = write_bytes("engineer", "{"a".repeat(300)}\n", 1s)
    expect reply.bytes() == "error: that line is too long\n" and reply.is_closed()
  })
}

test "a shutdown doesn't wait for an idle client" {
  with_collector(() => {
    expect ask("traces").last() == "ok"
    since = checkpoint()
    send_sigterm()
    expect since.exit_codes() == [0] and checkpoint().at - since.at < 1000
  })
}
