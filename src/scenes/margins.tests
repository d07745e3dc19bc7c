// Each task's counts, its worst run and its misses, and the names in them.
import server/scenarios
import ../bench { at, high, job, low, pathfinder }
import ../main { ask, send, send_after_loss, with_collector }
import ../records { Record }
import ./replies { pathfinder_explained }

with scenarios

// A run that waits for some ticks while a less urgent task runs, and then works for some.
fn delayed_run(number: u32, ready: Int, delay: Int, worked: Int) -> List<Record> {
  [
    at(ready, :switch(job(low, 0))),
    at(ready, :ready(job(high, number), 50)),
    at(ready + delay, :switch(job(high, number))),
    at(ready + delay + worked, :finish(job(high, number))),
  ]
}

test "each task has its tightest margin, and its worst run is explained" {
  with_collector(() => {
    send(0, pathfinder())
    none_unfinished = "incomplete 0, open 0, overdue 0"
    expect ask("tasks 7") == [
      "task 1: on time 0, late 1, {none_unfinished}, inverted 1, tightest margin -35 in run 1",
      "task 2: on time 1, late 0, {none_unfinished}, inverted 0, tightest margin 40 in run 1",
      "task 3: on time 1, late 0, {none_unfinished}, inverted 0, tightest margin 100 in run 1",
      "ok",
    ]
    expect ask("worst 7 1") == pathfinder_explained()
    expect ask("worst 7 4") == ["error: that task has no complete run"]
    expect ask("tasks 8") == ["error: there's no such trace"]
  })
}

test "a miss is listed and explained, and a run that was on time isn't kept" {
  with_collector(() => {
    send(0, pathfinder())
    send(18, [at(100, :ready(job(low, 2), 200)), at(100, :switch(job(low, 2)))])
    send(20, [at(101, :finish(job(low, 2)))])
    expect ask("misses 7") == [pathfinder_explained()[0], "ok"]
    expect ask("explain 7 1 1") == pathfinder_explained()
    expect ask("explain 7 3 2") == ["error: that run isn't kept"]
    expect ask("incomplete 7") == ["ok"]
  })
}

test "the worst run and the most inverted one are each shown, and the earlier wins a tie" {
  with_collector(() => {
    for i, (delay, worked) in [(1, 5), (2, 40), (9, 1), (0, 42), (9, 2), (0, 3)] {
      send(4 * i, delayed_run(u32(i + 1), ready: 100 * i, delay, worked))
    }

    worst = ask("worst 7 1")
    expect worst[0]
      == "task 1 run 2: on time, ready at 100, deadline 50, response 42, margin 8, "
        + "working 40, interrupted 2, blocked 0, inverted 2"
    inverted = ask("inversions 7")
    expect inverted[0]
      == "task 1 run 3: on time, ready at 200, deadline 50, response 10, margin 40, "
        + "working 1, interrupted 9, blocked 0, inverted 9"
    expect ask("explain 7 1 2") == worst and ask("explain 7 1 3") == inverted
    expect ask("tasks 7")[0]
      == "task 1: on time 6, late 0, incomplete 0, open 0, overdue 0, "
        + "inverted 4, tightest margin 8 in run 2"
  })
}

test "a run that never finishes is a miss once it's overdue, and stays one after a loss" {
  with_collector(() => {
    send(0, pathfinder()[..9])
    send(9, [at(60, :clock)])
    expect ask("misses 7") == ["ok"]

    send(10, [at(61, :clock)])
    so_far = "ready at 10, deadline 50, followed for 51, already 1 overdue, "
      + "working 3, interrupted 2, blocked 46, inverted 48"
    expect ask("misses 7") == ["task 1 run 1: open, {so_far}", "ok"]
    expect ask("explain 7 1 1")[4].starts_with("  20..61 blocked on lock 5 held by task 3")
    expect ask("tasks 7")[0]
      == "task 1: on time 0, late 0, incomplete 0, open 1, overdue 1, inverted 1, no complete run"

    send_after_loss(12, [at(70, :clock)])
    expect ask("misses 7") == ["task 1 run 1: incomplete because records were lost, {so_far}", "ok"]
    expect ask("tasks 7")[0]
      == "task 1: on time 0, late 0, incomplete 1, open 0, overdue 1, inverted 1, no complete run"
  })
}

test "names are shown beside numbers, even if they come after the run" {
  with_collector(() => {
    send(0, pathfinder())
    send(18, [
      at(100, :name(:task(3), "old name")),
      at(100, :name(:task(3), "weather")),
      at(100, :name(:lock(5), "bus")),
      at(100, :name(:lock(2), "radio")),
    ])
    expect ask("worst 7 1")[4]
      == "  20..80 blocked on lock 5 (bus) held by task 3 (weather), while task 2 ran; "
        + "INVERSION: task 3 (weather) has priority 10, below 30"
    expect ask("tasks 7")[2].starts_with("task 3 (weather): on time 1,")
  })
}
