# Why the task was late

This program tells engineers who are testing a flight computer why a task missed its deadline. A test bench sends it numbered records over UDP as tasks become ready, run, take locks, sleep and finish ([PROTOCOL.md](PROTOCOL.md)). The program, which we call the *collector*, rebuilds the schedule from them. Engineers then ask it over TCP how long a late task worked, what interrupted it, and whose locks it waited for. It follows chains of waiting, and catches *inversions*, where a task is held up by a less urgent one.

## Try it
Build the collector and start it, in this folder.

    stet build
    tmp/main --records 127.0.0.1:7400 --reports 127.0.0.1:7401

In another bash in the same folder, send the records of a short test, whose number is 7. Then ask for the worst run of its task 1. Any line client, such as `nc`, can ask too.

    sed 's/#.*//' demo/pathfinder.hex | xxd -r -p > /dev/udp/127.0.0.1/7400
    ask() { (exec 3<>/dev/tcp/127.0.0.1/7401; echo "$*" >&3; sed -E '/^(ok|error)/q' <&3); }
    ask worst 7 1

```
task 1 (control) run 1: late, ready at 10, deadline 50, response 85, margin -35, working 15, interrupted 0, blocked 70, inverted 70
  10..15 working
  15..20 blocked on lock 5 (bus) held by task 3 (weather), while task 3 (weather) ran; INVERSION: task 3 (weather) has priority 10, below 30
  20..80 blocked on lock 5 (bus) held by task 3 (weather), while task 2 (radio) ran; INVERSION: task 3 (weather) has priority 10, below 30
  80..85 blocked on lock 5 (bus) held by task 3 (weather), while task 3 (weather) ran; INVERSION: task 3 (weather) has priority 10, below 30
  85..95 working
ok
```

Task 1 had 50 ticks to finish, and took 85. For 70 of them it waited for a lock that a less urgent task held. To learn what to fix, `ask causes 7` adds up all the late runs' ticks by cause:

```
task 1 (control): late 1, overdue 0, followed for 85
  blocked on lock 5 (bus) held by task 3 (weather): ticks 70, queued 0, inverted 70, runs 1, enough for 1
    while task 2 (radio) ran: ticks 60
    while task 3 (weather) ran: ticks 10
  working: ticks 15, queued 0, inverted 0, runs 1, enough for 0
ok
```

Results are kept in memory, and nobody signs in, so listen only on the bench's own network.

## Reading a report
A *trace* is one boot or test of one bench, and a *tick* is the bench's unit of time. A *run* is one job of a task, from its `ready` record to its `finish`. The ticks between those are its *response time*, and its *margin* is its deadline less its response time. Runs are numbered from 1, and *run 0* stands for work that has no deadline.

A run's *sequence* is a list of *steps*, which say what it was doing in each tick:
- It's *working* while it has the processor.
- It's *blocked* while it waits for a lock that someone holds. If that holder is blocked too, the step follows the whole *chain* of locks and holders.
- It's *interrupted* at all other times, even if no task runs. That includes its sleeps, and the time that it's *queued* behind an earlier run of its own task.

An interrupted or blocked tick is also *inverted* if a holder in the chain is less urgent than the run, or if a less urgent task has the processor. Only the holders count in a deadlock, or if the last of them is asleep. An equal priority is no inversion, and a run that's queued or asleep is never inverted.

Each run is in one of four states:
- It's *open* until it finishes or is cut off.
- It's *on time* or *late* if the collector followed it all the way to its `finish`. Such a run is *complete*.
- It's *incomplete* if it was cut off. That happens if records are lost, if a record is a *contradiction*, which can't follow the earlier ones, or at one of the [capacities](#capacities).

An open or incomplete run is *overdue* once it's known to have passed its deadline. A *miss* is a run that's late or overdue.

## Commands
A command is one line, and names traces, tasks and runs by their numbers. A reply ends with `ok` or `error: …`.

| Command | Shows |
|-|-|
| `traces` | Each trace's latest tick, its records that were received, lost or ignored (repeated or too late), and those that contradicted earlier ones |
| `tasks TRACE` | Each task's counts of runs, and its tightest margin |
| `worst TRACE TASK` | The sequence behind that margin |
| `misses TRACE` | Each run that missed its deadline, including open and incomplete ones that are known to have |
| `incomplete TRACE` | Each incomplete run, and why |
| `inversions TRACE` | The sequence of each task's run that lost the most ticks to inversion, even if it was on time or is still open |
| `explain TRACE TASK RUN` | The sequence of a run that those show, or of an open one |
| `causes TRACE` | A block for each task that has a miss, which ranks the causes of all its misses' ticks |
| `causes TRACE TASK` | That task's block, if it has one |
| `causes TRACE TASK RUN` | A block for any one run that `explain` shows, even if it's on time |
| `forget TRACE` | Nothing. It drops the trace |

End each command with a newline. A last command that has none gets no reply, even if the client then closes its sending side. A line that isn't a command gets an error, and closes the connection. So does one of more than 256 bytes, which gets `error: that line is too long`.

## When records are lost
A loss makes every open run incomplete, and an incomplete run is never counted as on time. The collector still *watches* such a run, until it or a later run of its task finishes, because later records can show three things about it:
- **It went on past its deadline.** It then becomes a miss.
- **It did more after the loss.** It stays incomplete, but is explained again from its next `switch`, `wait` or `sleep`. The ticks between are `unknown, because records were lost`, and count toward no total.
- **An earlier run of its task was still going on.** Its steps are then changed to say that it was queued.

An incomplete run's inversions count like any other run's, and so do an open run's.

## Sleeps
If the bench sends a `sleep`, the run's step reads `asleep`, whatever ran meanwhile. Those ticks count as interrupted, and are never inverted. If a chain of waiting ends at a holder that's asleep, its step says so in place of what ran, which isn't blamed. A less urgent holder still is.

      5..20 asleep
      22..30 blocked on lock 5 held by task 4 (imu), while task 4 (imu) slept

A `wake` ends its task's sleep, whichever run it names. So does any record that would end a wait, which is the task's `switch`, `take`, `wait`, `give up` or `finish`. A `ready` ends it only if the sleep is in run 0 or in a finished run. A loss or a contradiction ends every sleep and wait that was known.

In `causes`, `asleep` is a cause, and `while task 4 (imu) slept` is a line under a blockage.

## Causes
`causes` gives each task a *block* of lines, like the one in the example. It covers each of the task's misses once, as that's explained now, whether it's late, open or incomplete, and even if `misses` has dropped it. A tick's *cause* is the wording of its step, up to a blockage's last holder. A queued tick takes the cause of the same tick in the earlier run that was under way then. If no earlier run's sequence explains it, it stays `interrupted by its own earlier run`. A tick that comes again after the ticks have gone back isn't charged to what was done the time before. Unknown ticks have no cause.

The cause with the most ticks comes first, and a blockage's ticks are split by what ran.

| On a cause's line | Counts |
|-|-|
| `ticks` | Its ticks |
| `queued` | Those of them that were queued. So queued `working` ticks are the work of earlier runs |
| `inverted` | Those that are inverted in the runs' own sequences, which a queued tick never is |
| `runs` | The runs that have this cause |
| `enough for` | The late runs that would have been on time with its ticks taken off |

## Limits

### Answers that can mislead
The collector assumes that the flight computer has one processor, and it knows only what the records say.

**A late run can be hidden**
- If a bench reboots under the same trace number, its records are ignored as repeats until their numbers pass the old ones. Only `ignored` in `traces` hints at it.
- If a task restarts at run 1, each `ready` is a contradiction until it passes the task's old runs, and those runs are in no report.
- One datagram with a stray high record number makes the rest of its trace be ignored.
- A run whose `ready` was lost is never explained, even if all its other records came. `incomplete` lists it, but it's never in `misses` or `inversions`, and `explain` says that it isn't kept.
- After a loss, a run that was cut off becomes a miss only if a record shows that it went on. A `wake` doesn't, since it's taken as if it named run 0. A run that's stuck in a deadlock sends nothing at all, so it never becomes one.
- A run that's no longer watched, at one of the capacities below, isn't a miss if it passes its deadline only after that. Nor does its sequence grow or change.

**A miss can be made up**
- One stray high tick makes a miss of every open run whose deadline it passes. The next record is a contradiction, but those runs stay in `misses`, and their ticks stay in `causes`.

**An inversion can be hidden**
- A run is judged by the priority in its `ready`. If it's ready at priority 5 and is then raised to 30, waiting for a task of priority 10 is no inversion.
- If the bench sends no `wake`, a run reads `asleep` until it goes on, even while a less urgent task keeps it from the processor.
- An inversion in a run's unknown ticks isn't shown.

**A task that made no difference can be blamed,** if it's less urgent and happens to run:
- If a loss hides a deadlock, the stuck task's next run seems able to run, and so it's inverted.
- After a loss or a contradiction, a holder that hasn't gone on since then `may be blocked too`, even if it's really asleep or in a deadlock. The runs that wait for it are inverted.
- A holder that keeps its lock between two of its runs isn't asleep, so the runs that wait for it are inverted then.
- If a task goes to sleep in run 0 after a run's `ready`, that sleep isn't the run's own. The run is interrupted and inverted, though those that wait for the task's locks say that it slept.
- If a test starts with tasks asleep, each `sleep` needs a `switch` before it, as [PROTOCOL.md](PROTOCOL.md#a-record) shows. Otherwise each is a contradiction, which ends the sleeps before it.

**A name can be wrong**
- A new name applies to old runs too. If lock 5 is `bus` and is later named `log`, an earlier blockage reads `lock 5 (log)`.

### Capacities
To explain runs, a trace keeps its recent schedule, which is called its *history*. Each tick that has records takes one *entry* of it, and one more for each task that's waiting for a lock. A sleeping task takes none.

- An open run is followed through 100,000 entries of history, or as many as the option `--history` says, and is then marked incomplete. They're counted from when it's its task's oldest open run.
- A run that a loss cut off is followed through as many entries again, in all, however many more losses come. After that it's never explained any further, so a later inversion isn't shown. It keeps its reason for being incomplete, and is still watched.
- A task's open runs are its *backlog*. If it has 1,000 and another begins, those 1,000 are marked incomplete.
- Only a task's latest 1,000 incomplete runs are watched. An older one keeps what was known and explained of it by then. A watched run's sequence stays in memory, however long it is.
- A trace keeps up to 100,000 misses and as many incomplete runs, or fewer if they're long (about a million steps). It then drops the oldest, and says so. Counts and worst runs are never dropped.
- The collector keeps 256 traces. A datagram that would begin another is dropped and counted. `forget` makes room.

A block in `causes` has up to 1,000 causes, which are the first that it meets. The rest share its last line. If a run works between waits of one tick for each of 1,002 locks, all held by a less urgent task, its block ends

      other causes: ticks 3, queued 0, inverted 3

In `causes`, queued ticks stay `interrupted by its own earlier run` beyond these capacities:
- A task's latest million steps are kept for the runs that are queued behind them.
- A queued step is traced through up to 10,000 different causes, where a blockage counts once for each thing that ran.
- A trace's kept misses hold up to 2 million of those between them, and so do its incomplete runs. The oldest runs' own blocks then lose theirs, though a task's block and its worst runs never do.

The environment variable `STET_MEMORY` sets the collector's memory limit.
- If memory is nearly full, a datagram is dropped and counted. At a limit as low as 64 MB, a long report may then reset its connection with no `error:` line. `forget` makes room.
- Taking in one datagram may exceed the limit or take 10 s, as when a loss ends many long runs. Its trace's open runs are then marked incomplete with no sequence, and aren't watched. Those that are already overdue are still misses. A run that was being explained again after a loss loses the steps since it was last taken up, and is never explained any further, though it's still watched.
- If that isn't enough, the watch on other runs ends too, a task at a time. Last of all, that datagram is dropped and counted.

### Speed
If the collector falls behind, the records that overflow its socket's buffer are lost, for every bench. These figures were measured on one core.

**Taking in records**
- It took in 1.6 million records a second in datagrams of 80, with no loss. At that rate in datagrams of 400, one datagram that was lost on the way set off many more losses.
- It kept up with 100,000 records a second sent singly, even when one in a thousand was lost on the way.
- Records that come many to a datagram take about 20% more processor time if every run is late.
- Backlogs slow that intake far more, even small ones if many tasks have them. With 30 tasks that were each two runs behind, it took about 15 times the processor time of 30 that kept up in one measurement, and 9 times in another.
- A queued run costs more the more different causes it waited through. With 900 runs always queued, each blocked on a lock of its own, it took in 70,000 records a second.
- Losses in a backlog cost no more than the two do apart. With 30 tasks that were each 900 runs behind, at 20,000 records a second sent singly and one in a hundred lost on the way, it was busy for under half the time and lost no more.

**Reports**
- No record is read while a report is gathered, so a long one can cause a loss, and that can hide a late run.
- With 100 unfinished runs that nearly fill the history, `misses`, `tasks` and `incomplete` take up to 0.9 s, and `causes` takes up to twice as long.
- The worst case that we tried was 254 runs that each filled the history. That held up the intake for 1 to 2 s to list and 3 s to close, and took 1.2 GB.
- Asking `explain` for each of 80,000 misses took 48 s, where `misses` listed them in 0.1 s.
- `inversions` and `causes` are gathered a task at a time as they're sent, so in a long reply a later task may be shown at a later tick.

## What's proved
`stet prove` proves these for any records, even senseless ones. They're about calls that return, and only the decoder is proved never to panic.

**Ticks**
- A run's working, interrupted and blocked ticks add up exactly to its response time. Its sequence covers that time with no gap, overlap or empty step, and agrees with those totals and with its inverted ticks.
- Only a run that a loss cut off has unknown ticks. They make up the rest of its time, are never inverted, and never end its sequence.
- A run that's explained again after a loss stays incomplete, and is no more or less overdue for it. That its new steps stop at the latest tick it's known to have lasted to is checked on every call.
- A complete run lasts from the tick of its `ready` to the tick of its own `finish`, and has the deadline that its `ready` gave. An open run is explained up to the latest tick.

**Losses and counts**
- A run is never complete if a record's number was skipped, a tick went back or a contradiction was found since it became ready. If none of those happened, and it's its task's oldest open run when its `finish` comes, it's complete.
- A run is counted as on time exactly when it's complete and met its deadline.
- Each run, up to the latest that a record mentions, is open or else counted exactly once, as on time, late or incomplete.
- An open run that's marked incomplete, for any reason, is a miss if it's overdue by then.
- A task's worst run is replaced exactly when a complete run has a smaller margin.
- A task's most inverted run is replaced exactly when another has lost more ticks to inversion. No open run has lost more than the one that's chosen.
- Of the runs that are no longer open, none is listed twice in `misses` or in `incomplete`, and each one in `misses` is known to have passed its deadline. Counting those that were dropped, a task has as many there as it has late runs and overdue incomplete ones. Which open runs `misses` lists is only tested.

**Locks, sleeps and inversions**

These are about any one moment of the schedule, as it's rebuilt from the records. That a report tells each tick from the right moment is only tested.
- A wait names the task that last took its lock, or that a wait last named as the holder, until the lock is released. A wait ends only when its own task is heard to go on, or at a loss or a contradiction.
- A sleep lasts from its `sleep` until its own task's `wake`, or what would end a wait. One in run 0 or in a finished run also ends at its task's `ready`, so a run never begins held up while its task is told as asleep. A task that's asleep neither has the processor nor is waiting, and a `wake` ends no wait.
- A run is the first of these that applies, and otherwise it's interrupted:
  1. *Working,* if it has the processor.
  2. *Queued,* if its task is running, waiting or asleep in an earlier run.
  3. *Asleep,* if its task is asleep in this run.
  4. *Blocked,* if it waits for a lock that someone holds.
- Once a run's `finish` has come, its task is never running, waiting or asleep in that run or an earlier one, so none of those queues the next.
- Every blockage has at least one lock and its holder. Each link is a wait that's going on, and the chain stops only at a holder that isn't known to be blocked, or at a deadlock. Short of a deadlock, it ends at a sleeper exactly when its last holder is asleep.
- If a blocked run's chain of waiting leads to a less urgent holder, however long it is, that's an inversion, and the nearest such holder is blamed. Otherwise, except in a deadlock or if the last holder is asleep, a less urgent task that has the processor is blamed for a run that's blocked or able to run. Nobody else ever is.
- Nobody is blamed for a run while it's asleep.

**Causes**
- A block's lines and its `other causes` add up exactly to the ticks that its runs were followed for, and to their inverted ticks. That a run takes no more ticks from earlier runs than it was queued for is checked on every call.
- No cause has two lines in a block, and there are no `other causes` until it has 1,000.
- Counting a miss adds its ticks to its own task's block, and to no other. Counting any other run adds nothing. That each run is counted there just once is only tested.

**Datagrams**
- No record is passed on twice, out of order or under another number, and none is held back once all before it have been passed on or lost.
- Only skipped records are counted as lost. A record that's waiting its turn is never skipped, unless its datagram is dropped at a limit.
- A repeat of a waiting datagram changes nothing but the count of ignored records, and no datagram is held twice.
- A missing record isn't skipped until a datagram has waited its time, or too many are waiting. That those limits are 200 ms and 1,024, and that the collector does go on then, is only tested.
- No datagram can crash the decoder.

## What's only tested
`stet test --scripts` runs the tests. Some of them compare the collector with two models, on random records. A simulated flight computer notes the truth of each tick, while its records are lost, repeated and shuffled. A plain reading of NOTES.md says what to expect when they're also left out, mistimed and made up. These things are tested, and aren't proved:

- That each tick of a run is told from the right moment of the rebuilt schedule, and that this is what really happened. The proofs cover each record's effect and each moment, but not the history that joins them, or the handing of records from the sequencer to the schedule and on to its picture of the locks.
- Which runs are explained again after a loss, and for which ticks. The tests also cover which run `inversions` shows when several tie, and that `tasks` counts each inverted run once.
- Which records are contradictions, apart from a tick that goes back, and that nothing from before a contradiction or a loss is trusted.
- How long an incomplete run is known to have lasted after it's given up, and so whether it becomes a miss and how far overdue. The tests also check that `misses` lists just those open runs that are overdue, and that `incomplete` leaves no run out.
- That a run is queued for as long as an earlier run of its task is known to have lasted, whether or not it has been cut off, and that no complete run is given an inversion that it didn't have, even after a loss, unless that hid a deadlock or a holder's sleep.
- Which cause each tick is charged to, and so that a queued tick is never charged to something that no earlier run was doing then. The tests also cover the rest of a block: its counts of runs and of queued ticks, `enough for`, the lines under a blockage, and their order. Each block is compared with adding up by hand what `explain` says.
- That no run is told as queued for ticks after the `finish` of the run before it, and that what's done under a finished run's number is told just as run 0's is.
- That the run number in a `wake` changes no report. The decoder drops it.
- That repeated and shuffled datagrams change no report, even if the collector is held up while they arrive.
- What the decoder reads, which run each command shows, the wording of reports, the limits and the network. That includes giving up an open run only at a limit, and going on after a datagram that's too costly. test/ runs the largest inputs through the built program, and checks that a datagram costs about the same whatever its trace holds, and that a loss or a contradiction costs no more in a backlog.
