import codec
import ./bench { at, datagram }

fn decode_hex(hex: Str) -> Batch? {
  decode(codec.from_hex(hex.replace(" ", "")) else panic("that isn't hex"))
}

const header = "4c415445 01 00000007 0000000000000102"

test "a datagram is laid out as PROTOCOL.md says" {
  actor = Actor { task: Task { id: 1, priority: 9 }, run: 3 }
  wait = at(16, :wait(actor, 0x0405, Task { id: 2, priority: 6 }))
  expect decode_hex("{header} 06 0000000000000010 01 09 00000003 0405 02 06")
    == Batch { trace: 7, first: 258, records: [wait] }
  expect decode_hex(
    "{header} 0c 0000000000000010 01 09 00000003 0d 0000000000000011 01 09 00000000"
  ) == Batch { trace: 7, first: 258, records: [at(16, :sleep(actor)), at(17, :wake(actor.task))] }
}

test "what a bench writes is read back" (batch: Batch) {
  has_ready_for_run_0 = batch.records.any(r => r.event is :ready(actor, _) and actor.run == 0)
  expect decode(datagram(batch.trace, batch.first, batch.records))
    == if has_ready_for_run_0 { none } else { batch }
}

test "a datagram with anything wrong is refused whole" {
  clock = "09 0000000000000010"
  expect decode_hex("{header} {clock}") is not none
  expect decode_hex(
    each(
      "",
      header,
      "4c415446 01 00000007 0000000000000102 {clock}",
      "4c415445 02 00000007 0000000000000102 {clock}",
      "4c415445 01 00000007 8000000000000000 {clock}",
      "4c415445 01 00000007 7fffffffffffffff {clock}",
      "{header} {clock} 00 0000000000000010",
      "{header} {clock} 0e 0000000000000010",
      "{header} {clock} 0e 0000000000000010 01 09 00000003",
      "{header} {clock} 09 8000000000000000",
      "{header} {clock} 02 0000000000000010 01 09 000000",
      "{header} 0a 0000000000000010 01 00",
      "{header} 0a 0000000000000010 01 03 610a62",
      "{header} 0a 0000000000000010 01 41 {"61".repeat(65)}",
    )
  ) is none
}
