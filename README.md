# Why the task was late

A collector for a flight computer's test bench. The bench streams numbered records over UDP as tasks become ready, run, take locks, sleep and finish ([PROTOCOL.md](PROTOCOL.md)). The collector rebuilds the schedule, and explains each missed deadline in ticks of work, interruption and waiting on locks. It follows chains of waiting, and catches *inversions*, where a task is held up by a less urgent one.

## Try it
    stet build
    tmp/main --records 127.0.0.1:7400 --reports 127.0.0.1:7401

Then, in another bash, send a short trace and ask about task 1. Any line client, such as `nc`, can ask too.

    sed 's/#.*//' demo/pathfinder.hex | xxd -r -p > /dev/udp/127.0.0.1/7400
    ask() { (exec 3<>/dev/tcp/127.0.0.1/7401; echo "$*" >&3; sed -E '/^(ok|error)/q' <&3); }
    ask worst 7 1

```
task 1 (control) run 1: late, ready at 10, deadline 50, response 85, margin -35, working 15, interrupted 0, blocked 70, inverted 70
  10..15 working
  15..20 blocked on lock 5 (bus) held by task 3 (weather), while task 3 (weather) ran; INVERSION: task 3 (weather) has priority 10, below 30
  20..80 blocked on lock 5 (bus) held by task 3 (weather), while task 2 (radio) ran; INVERSION: task 3 (weather) has priority 10, below 30
  80..85 blocked on lock 5 (bus) held by task 3 (weather), while task 3 (weather) ran; INVERSION: task 3 (weather) has priority 10, below 30
  85..95 working
ok
```

To learn what to fix, `ask causes 7` adds up all the misses by cause:

```
task 1 (control): late 1, overdue 0, followed for 85
  blocked on lock 5 (bus) held by task 3 (weather): ticks 70, queued 0, inverted 70, runs 1, enough for 1
    while task 2 (radio) ran: ticks 60
    while task 3 (weather) ran: ticks 10
  working: ticks 15, queued 0, inverted 0, runs 1, enough for 0
ok
```

Results are kept in memory, and nobody signs in, so listen only on the bench's own network.

## Commands
A command is one line, and takes numbers. A *trace* is one boot or test of one bench. A reply ends with `ok` or `error: …`, and a line that isn't a command also closes the connection.

| Command | Shows |
|-|-|
| `traces` | Each trace's latest tick, its records that were received, lost or ignored (repeated or too late), and those that contradicted earlier ones |
| `tasks TRACE` | Each task's counts of runs, and its tightest margin |
| `worst TRACE TASK` | The sequence behind that margin |
| `misses TRACE` | Each run that missed its deadline, including open and incomplete ones that are known to have |
| `incomplete TRACE` | Each incomplete run, and why |
| `inversions TRACE` | The sequence of each task's run that lost the most ticks to inversion, even if it was on time or is still open |
| `explain TRACE TASK RUN` | The sequence of a run that those show, or of an open one |
| `causes TRACE` | A block for each task that has a miss, which ranks the causes of all its misses' ticks |
| `causes TRACE TASK` | That task's block, if it has one |
| `causes TRACE TASK RUN` | A block for any one run that `explain` shows, even if it's on time |
| `forget TRACE` | Nothing. It drops the trace |

A run's *margin* is its deadline less its response time. Each run is on time, late, incomplete or open. *Overdue* counts the incomplete and open runs that were seen to pass their deadlines. A run's *inverted* ticks are some of its interrupted and blocked ones, and not a fourth kind.

A run that a loss cut off stays incomplete, but is explained again from its next `switch`, `wait` or `sleep`. The ticks between are `unknown, because records were lost`, and count toward no total. Its inversions count like any other run's, and so do an open run's.

## Sleeps
If the bench sends a `sleep`, the run's step reads `asleep`, whatever ran meanwhile. Those ticks count as interrupted, and are never inverted. If a chain of waiting ends at a holder that's asleep, its step says so in place of what ran, which isn't blamed. A less urgent holder still is.

      5..20 asleep
      22..30 blocked on lock 5 held by task 4 (imu), while task 4 (imu) slept

A `wake` ends its task's sleep, whichever run it names. So does a `ready`, if the sleep is in run 0 or in a finished run.

In `causes`, `asleep` is a cause, and `while task 4 (imu) slept` is a line under a blockage. A loss or a contradiction ends every sleep that was known. So a holder that hasn't gone on since then `may be blocked too`, even if it's really asleep, and a less urgent task that runs is blamed.

## Causes
A task's block covers all its misses as they're told now: late, open or incomplete, even those that `misses` has dropped. A tick's *cause* is the wording of its step, up to a blockage's last holder. A queued tick takes the cause of the same tick in the earlier run that was under way then. If no earlier run's sequence explains it, it stays `interrupted by its own earlier run`. Unknown ticks have no cause.

The cause with the most ticks comes first, and a blockage's ticks are split by what ran.

| On a cause's line | Counts |
|-|-|
| `ticks` | Its ticks |
| `queued` | Those of them that were queued. So queued `working` ticks are the work of earlier runs |
| `inverted` | Those that are inverted in the runs' own sequences, which a queued tick never is |
| `runs` | The runs that have this cause |
| `enough for` | The late runs that would have been on time with its ticks taken off |

A block has up to 1,000 causes, which are the first that it meets. The rest share its last line. If a run works between waits of one tick for each of 1,002 locks, all held by a less urgent task, its block ends

      other causes: ticks 3, queued 0, inverted 3

Queued ticks also stay `interrupted by its own earlier run` at these limits:
- A tick that comes again after the ticks have gone back isn't charged to what was done the time before.
- A task's latest million steps are kept for the runs that are queued behind them.
- A queued step is traced through up to 10,000 different causes, where a blockage counts once for each thing that ran.
- A trace's kept misses hold up to 2 million of those between them, and so do its incomplete runs. The oldest runs' own blocks then lose theirs, though a task's block and its worst runs never do.

## Limits
These can hide a late run:
- **A reboot under the same trace number.** Its records are ignored as repeats until their numbers pass the old ones. Only `ignored` in `traces` hints at it.
- **A task that restarts at run 1.** Each `ready` is a contradiction until it passes the task's old runs, and those runs are in no report.
- **A stray high record number.** One such datagram makes the rest of its trace be ignored.
- **A `wake` after a loss.** It's taken as if it named run 0, so it doesn't show that a run is overdue. Another record of that run's has to.
- **A run that's no longer watched,** at one of the limits below. It isn't a miss if it passes its deadline only after that. Nor is it explained any further, or retold.
- **Records that overflow during a long report.** Nothing is read while a report is gathered, and what overflows the socket's buffer meanwhile is lost. With 100 unfinished runs that nearly fill the history, `misses`, `tasks` and `incomplete` take up to 0.9 s. `inversions` is gathered a task at a time as it's sent, so in a long reply a later task may be shown at a later tick. So is `causes`, which takes up to twice as long as `misses` for such runs.

The others:
- The flight computer has one processor.
- An open run is followed through 100,000 entries of history, or as many as `--history` says, and is then marked incomplete. They're counted from when it's its task's oldest open run. Each tick that has records takes one entry, and one more for each task that's waiting for a lock. A sleeping task takes none.
- A run that a loss cut off is followed through as many entries again, which all its stretches after losses share. Then its account ends for good. It keeps its reason, and is still watched.
- If a task has 1,000 runs open and another begins, those 1,000 are marked incomplete.
- Each task's latest 1,000 incomplete runs are watched for records that show them going on, until they or a later run finish. An older one keeps what was known and explained of it by then. A watched run's sequence stays in memory, however long it is.
- A trace keeps up to 100,000 misses and as many incomplete runs, or fewer if they're long (about a million steps). It then drops the oldest, and says so. Counts and worst runs are never dropped.
- A datagram is dropped and counted if it would begin a 257th trace, or memory is nearly full. `forget` makes room.
- If taking in a datagram would exceed the memory limit (`STET_MEMORY`) or take 10 s, as when a loss ends many long runs, its trace's open runs are marked incomplete with no sequence, and aren't watched. Those that are already overdue are still misses. A run that was being explained again after a loss loses that stretch, and its account ends for good, though it's still watched. If that isn't enough, the watch on other runs ends too, a task at a time, and last of all that datagram is dropped and counted.

On one core it took in 1.6 million records a second in datagrams of 80, with no loss. It kept up with 100,000 a second sent singly, even when one in a thousand was lost on the way. Losses in a backlog cost no more than the two do apart: with 30 tasks that were each 900 runs behind, at 20,000 records a second sent singly and one in a hundred lost on the way, it was busy for under half the time and lost no more. The worst case that we tried was 254 runs that each filled the history. That held up the intake for 1 to 2 s to list and 3 s to close, and took 1.2 GB.

To add up causes, batched intake takes about 20% more processor time if every run is late, and about twice as much if they're all queued too. A queued run costs more the more different causes it waited through. With 900 runs always queued, each blocked on a lock of its own, it took in 70,000 records a second.

## What's proved
These hold for any records, even senseless ones. They're about calls that return, and only the decoder is proved never to panic.

**Ticks**
- A run's working, interrupted and blocked ticks add up exactly to its response time. Its sequence covers that time with no gap, overlap or empty step, and agrees with those totals and with its inverted ticks.
- Only a run that a loss cut off has unknown ticks. They make up the rest of its time, are never inverted, and never end its sequence.
- A run that's explained again after a loss stays incomplete, and is no more or less overdue for it. That its new steps stop at the latest tick it's known to have lasted to is checked on every call.
- A complete run lasts from the tick of its `ready` to the tick of its own `finish`, and has the deadline that its `ready` gave. An open run is explained up to the latest tick.

**Losses and counts**
- A run is never complete if a record's number was skipped, a tick went back or a contradiction was found since it became ready. If none of those happened, and it's its task's oldest open run when its `finish` comes, it's complete.
- A run is counted as on time exactly when it's complete and met its deadline.
- Each run, up to the latest that a record mentions, is open or else counted exactly once, as on time, late or incomplete.
- An open run that's marked incomplete, for any reason, is a miss if it's overdue by then.
- A task's worst run is replaced exactly when a complete run has a smaller margin.
- A task's most inverted run is replaced exactly when another has lost more ticks to inversion. No open run has lost more than the one that's chosen.
- Of the runs that are no longer open, none is listed twice in `misses` or in `incomplete`, and each one in `misses` is known to have passed its deadline. Counting those that were dropped, a task has as many there as it has late runs and overdue incomplete ones. Which open runs `misses` lists is only tested.

**Locks, sleeps and inversions**

These are about any one moment of the schedule, as it's rebuilt from the records. That a report tells each tick from the right moment is only tested.
- A wait names the task that last took its lock, or that a wait last named as the holder, until the lock is released. A wait ends only when its own task is heard to go on, or at a loss or a contradiction.
- A sleep lasts from its `sleep` until its own task's `wake`, or what would end a wait. One in run 0 also ends at its task's `ready`, so a run never begins held up while its task is told as asleep. A task that's asleep neither has the processor nor is waiting, and a `wake` ends no wait.
- A run is the first of these that applies, and otherwise it's interrupted:
  1. *Working,* if it has the processor.
  2. *Queued,* if its task is running, waiting or asleep in an earlier run.
  3. *Asleep,* if its task is asleep in this run.
  4. *Blocked,* if it waits for a lock that someone holds.
- Once a run's `finish` has come, its task is never running, waiting or asleep in that run or an earlier one, so none of those queues the next.
- Every blockage has at least one lock and its holder. Each link is a wait that's going on, and the chain stops only at a holder that isn't known to be blocked, or at a deadlock. Short of a deadlock, it ends at a sleeper exactly when its last holder is asleep.
- If a blocked run's chain of waiting leads to a less urgent holder, however long it is, that's an inversion, and the nearest such holder is blamed. Otherwise, except in a deadlock or if the last holder is asleep, a less urgent task that has the processor is blamed for a run that's blocked or able to run. Nobody else ever is.
- Nobody is blamed for a run while it's asleep.

**Causes**
- A block's lines and its `other causes` add up exactly to the ticks that its runs were followed for, and to their inverted ticks. That a run takes no more ticks from earlier runs than it was queued for is checked on every call.
- No cause has two lines in a block, and there are no `other causes` until it has 1,000.
- Counting a miss adds its ticks to its own task's block, and to no other. Counting any other run adds nothing. That each run is counted there just once is only tested.

**Datagrams**
- No record is passed on twice, out of order or under another number, and none is held back once all before it have been passed on or lost.
- Only skipped records are counted as lost. A record that's waiting its turn is never skipped, unless its datagram is dropped at a limit.
- A repeat of a waiting datagram changes nothing but the count of ignored records, and no datagram is held twice.
- A missing record isn't skipped until a datagram has waited its time, or too many are waiting. That those limits are 200 ms and 1,024, and that the collector does go on then, is only tested.
- No datagram can crash the decoder.

## What's only tested
Drawn tests compare the collector with two models. A simulated flight computer notes the truth of each tick, while its records are lost, repeated and shuffled. A plain reading of NOTES.md says what to expect when they're also left out, mistimed and made up.

- That each tick of a run is told from the right moment of the rebuilt schedule, and that this is what really happened. The proofs cover each record's effect and each moment, but not the history that joins them, or the handing of records from the sequencer to the schedule and on to its picture of the locks.
- Which runs are explained again after a loss, and for which ticks. Also which run `inversions` shows when several tie, and that `tasks` counts each inverted run once.
- Which records are contradictions, apart from a tick that goes back, and that nothing from before a contradiction or a loss is trusted.
- How long an incomplete run is known to have lasted after it's given up, and so whether it becomes a miss and how far overdue. Also that `misses` lists just those open runs that are overdue, and that `incomplete` leaves no run out.
- That a run is queued for as long as an earlier run of its task is known to have lasted, whether or not it has been cut off, and that no complete run is given an inversion that it didn't have, even after a loss, unless that hid a deadlock or a holder's sleep.
- Which cause each tick is charged to, and so that a queued tick is never charged to something that no earlier run was doing then. Also the rest of a block: its counts of runs and of queued ticks, `enough for`, the lines under a blockage, and their order. Each block is compared with adding up by hand what `explain` says.
- That no run is told as queued for ticks after the `finish` of the run before it, and that what's done under a finished run's number is told just as run 0's is.
- That the run number in a `wake` changes no report. The decoder drops it.
- That a trace with no `sleep` or `wake` gets the reports that it did before there were such records, as far as rule 13 in NOTES.md says. The older examples are such traces.
- That repeated and shuffled datagrams change no report, even if the collector is held up while they arrive.
- What the decoder reads, which run each command shows, the wording of reports, the limits and the network. That includes giving up an open run only at a limit, and going on after a datagram that's too costly. test/ runs the largest inputs through the built program, and checks that a datagram costs about the same whatever its trace holds, and that a loss or a contradiction costs no more in a backlog.
