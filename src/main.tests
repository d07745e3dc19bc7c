// A scene runs the real main on a simulated network and clock. Here are the helpers for all of
// them, and the scenes about the network. The others are in scenes/, by subject.
import tasks
import server/scenarios { checkpoint, send_sigterm, udp_connect_to, wait, write_bytes }
import ./bench { at, datagram, high, job, pathfinder }
import ./records { Record }
import ./scenes/replies { pathfinder_explained }

with scenarios

pub fn with_collector(scenario: fn(), options: [Text] = []) {
  addresses: List<Text> = ["--records", "127.0.0.1:8091", "--reports", "127.0.0.1:8090"]
  scenarios.run(main, settings: addresses + options, scenario)
}

// Takes a millisecond, in which no reply may come.
pub fn send_bytes(bytes: [u8], from: Str = "bench") {
  udp_connect_to(from, 8091)
  expect write_bytes(from, bytes, 1ms).bytes().is_empty()
}

pub fn send(first: Int, batch: [Record], trace: u32 = 7) {
  send_bytes(datagram(trace, first, batch), "bench-{trace}")
}

// Sends records that follow a loss, and waits until it's been declared.
pub fn send_after_loss(first: Int, batch: [Record]) {
  send(first, batch)
  wait(250ms)
}

// Sends a trace's first records, loses the next one, and then sends some more.
pub fn send_around_loss(before: [Record], after: [Record]) {
  send(0, before)
  send_after_loss(before.size + 1, after)
}

pub fn ask(command: Str, from: Str = "engineer") -> List<Text> {
  write_bytes(from, "{command}\n", 1s).bytes().utf8_lossy().lines().map(line => copy line)
}

test "each trace's records are counted, and so is a malformed datagram" {
  with_collector(() => {
    send(0, [at(1, :clock)], trace: 9)
    send(0, [at(1, :clock), at(2, :idle)])
    send_bytes("hello")
    expect ask("traces") == [
      "trace 7: tick 2, received 2, lost 0, ignored 0, contradictions 0",
      "trace 9: tick 1, received 1, lost 0, ignored 0, contradictions 0",
      "datagrams dropped: malformed 1, no room 0",
      "ok",
    ]
  })
}

test "a loss is declared even if the bench falls silent" {
  with_collector(() => {
    send_after_loss(3, [at(1, :clock)])
    expect ask("traces")[0] == "trace 7: tick 1, received 1, lost 3, ignored 0, contradictions 0"
  })
}

test "a late datagram is waited for, however often those after it are repeated" {
  (copies, ignored) = each((1, 0), (3, 802), (10, 3609))
  with_collector(() => {
    send(0, [at(0, :ready(job(high), 1000))])

    // In turn these would take too long, and all at once they'd overflow the socket.
    _ = tasks.map_index(401 * copies, i => {
      _ = tasks.sleep(1ms * (i / 100))
      send(2 + i / copies, [at(1 + i / copies, :clock)])
    })

    send(1, [at(0, :switch(job(high)))])
    send(403, [at(500, :finish(job(high)))])
    expect ask("traces")[0]
      == "trace 7: tick 500, received 404, lost 0, ignored {ignored}, contradictions 0"
    expect ask("worst 7 1")[0]
      == "task 1 run 1: on time, ready at 0, deadline 1000, response 500, margin 500, "
        + "working 500, interrupted 0, blocked 0, inverted 0"
  })
}

test "benches send at once, backward and twice over, while an engineer asks" {
  with_collector(() => {
    story = pathfinder()
    _ = simulate(only: [], () => tasks.map_index(4, trace => {
      for first in reverse 0..story.size / 3 {
        if trace == 0 {
          expect ask("traces").last() == "ok"
          expect ask("causes 1").last() is some("ok" | "error: there's no such trace")
        } else {
          for _ in 0..2 { send(3 * first, story[3 * first..3 * first + 3], u32(trace)) }
        }
      }
    }))

    wait(250ms)
    for trace in 1..4 {
      expect ask("worst {trace} 1") == pathfinder_explained()
      expect ask("causes {trace}")[0] == "task 1: late 1, overdue 0, followed for 85"
    }
  })
}

test "a trace beyond the 256th is refused, until another is forgotten" {
  with_collector(() => {
    for trace in 0..=256 { send_bytes(datagram(u32(trace), 0, [at(1, :clock)])) }
    expect ask("traces")[256] == "datagrams dropped: malformed 0, no room 1"
    expect ask("forget 256") == ["error: there's no such trace"]
    expect ask("forget 0") == ["ok"] and ask("tasks 0") == ["error: there's no such trace"]
    send(0, [at(1, :clock)], trace: 256)
    expect ask("tasks 256") == ["ok"]
  })
}

test "a line that isn't a command closes the connection" {
  with_collector(() => {
    reply = write_bytes("engineer", "why\ntraces\n", 1s)
    expect reply.bytes() == "error: that isn't a command\n" and reply.is_closed()
  })
}

test "a line that's too long closes the connection" {
  with_collector(() => {
    reply = write_bytes("engineer", "{"a".repeat(300)}\n", 1s)
    expect reply.bytes() == "error: that line is too long\n" and reply.is_closed()
  })
}

test "a shutdown doesn't wait for an idle client" {
  with_collector(() => {
    expect ask("traces").last() == "ok"
    since = checkpoint()
    send_sigterm()
    expect since.exit_codes() == [0] and checkpoint().at - since.at < 1000
  })
}
