// These tests run the real main on a simulated network and clock.
import server/scenarios { checkpoint, send_sigterm, udp_connect_to, wait, write_bytes }
import ./bench { at, datagram }
import ./records { Record }

with scenarios

fn with_collector(scenario: fn()) {
  scenarios.run(
    main,
    settings: ["--records", "127.0.0.1:8091", "--reports", "127.0.0.1:8090"],
    scenario,
  )
}

// Takes a millisecond, in which no reply may come.
fn send_bytes(bytes: [u8], from: Str = "bench") {
  udp_connect_to(from, 8091)
  expect write_bytes(from, bytes, 1ms).bytes().is_empty()
}

fn send(first: Int, batch: [Record], trace: u32 = 7) {
  send_bytes(datagram(trace, first, batch), "bench-{trace}")
}

fn ask(command: Str, from: Str = "engineer") -> List<Text> {
  write_bytes(from, "{command}\n", 1s).bytes().utf8_lossy().lines().map(line => copy line)
}

test "each trace's records are counted, and so is a malformed datagram" {
  with_collector(() => {
    send(0, [at(1, :clock)], trace: 9)
    send(0, [at(1, :clock), at(2, :idle)])
    send_bytes("hello")
    expect ask("traces") == [
      "trace 7: received 2, lost 0, ignored 0",
      "trace 9: received 1, lost 0, ignored 0",
      "datagrams dropped: malformed 1, no room 0",
      "ok",
    ]
  })
}

test "a loss is declared even if the bench falls silent" {
  with_collector(() => {
    send(3, [at(1, :clock)])
    wait(250ms)
    expect ask("traces")[0] == "trace 7: received 1, lost 3, ignored 0"
  })
}

test "a line that isn't a command closes the connection" {
  with_collector(() => {
    reply = write_bytes("engineer", "why\ntraces\n", 1s)
    expect reply.bytes() == "error: that isn't a command\n" and reply.is_closed()
  })
}

test "a shutdown doesn't wait for an idle client" {
  with_collector(() => {
    expect ask("traces").last() == "ok"
    since = checkpoint()
    send_sigterm()
    expect since.exit_codes() == [0] and checkpoint().at - since.at < 1000
  })
}
