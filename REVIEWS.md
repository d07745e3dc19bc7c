# Reviews
Each is of the code at the commit that it names. Both bugs have been fixed since. So have the gaps about a `wake`'s run number and about repeats, and a `ready` now ends a sleep in run 0.

## 2027-01-08, at caa8d09
I ran the built program, with a bench written from PROTOCOL.md. Below, tasks 1, 3 and 4 have priorities 30, 10 and 40. Tasks 3 and 4 are always run 0, a run is task 1's, and each deadline is 10.

### Bug: a run is told as queued behind one that has finished, and its inversion is hidden
Task 1 goes on for a moment after its `finish`, and the bench still gives it the old run number. Nothing is lost.

| Tick | Records |
|-|-|
| 0 | Task 3 has a `switch` and takes lock 5. Run 1 is `ready` and has a `switch`. |
| 5 | Run 1 finishes, and then has another `switch`. |
| 6 | Run 1 waits for lock 5, held by task 3. Task 3 has a `switch`. |
| 10 | Run 2 is `ready`. |
| 50 | Task 3 releases the lock. Run 2 has a `switch`. |
| 55 | Run 2 finishes. |

**The right answer** has run 2 inverted for 40 ticks, as in `10..50 interrupted by task 3; INVERSION: task 3 has priority 10, below 30`. That's what the program says if the second `switch` and the `wait` name run 0. By NOTES.md, a run is queued "up to the latest tick that an earlier run is known to have lasted to", and once a run's `finish` has come, a record that names it "shows nothing about how long any run lasted". Run 1 ended at 5, before run 2 began. So rule 4 applies: task 1 was held up by a less urgent task, and I should be told.

**The program** shows nothing in `inversions`, `inverted 0` in `tasks`, and no contradiction in `traces`. `causes` puts the 40 ticks down to `its own earlier run`, and `worst` gives

    task 1 run 2: late, ready at 10, deadline 10, response 45, margin -35, working 5, interrupted 40, blocked 0, inverted 0
      10..50 interrupted by its own earlier run
      50..55 working

It gives the same answers with no lock, if run 1 sleeps at 6 and no `wake` comes. PROTOCOL.md says not to send that sleep, but nothing tells a bench that does. A `sleep` straight after each `finish` does count as a contradiction, and the next run is still told as behind the finished one.

### For the owner to decide
I saw each of these. They follow the documents, but could hurt a user.

**A late run can be hidden**
- A bench that sends each run's `wake` just before its `ready` has every run `incomplete because no ready record came`. Three runs that were each 35 ticks late left `misses` empty. This is an open question in NOTES.md.
- A reboot under the same trace number, a task that restarts at run 1, and one stray high record number each hid a late run, as README.md warns. Only the counts in `traces` hint at it.

**An inversion can be hidden**
- After a loss, a `wake` doesn't have a run explained again. Run 1 sleeps at 2, a record is lost, and it wakes at 20. Task 3 then runs until run 1's `switch` at 80. Those 60 ticks are unknown, and `inversions` is empty.
- If the bench sends no `wake`, the time that a run is kept from the processor after its sleep reads `asleep`, even while a less urgent task runs.

**An inversion can be made up**
- If one record is lost after a holder goes to sleep, the task that runs meanwhile is blamed. Task 4 takes lock 5 and sleeps, a record is lost, and then run 1 is `ready` and waits for the lock, while task 3 runs for 14 ticks. Run 1 is complete, with `inverted 14`. Its steps say `which may be blocked too`, but `tasks` and `causes` show no doubt.
- The same happens with no loss if a test starts while tasks are asleep, and the bench just sends their `sleep` records first, as PROTOCOL.md seems to ask. Each is a contradiction, which forgets the sleeps before it. It works if each has its own `switch` first, which PROTOCOL.md doesn't say.
- A run that's `ready` while its task sleeps in run 0 is inverted by whatever less urgent task runs. This is the other open question in NOTES.md.

**Others**
- A `wake` that names a finished run is harmless until that run's `finish` is lost. Then a run that finished at 5 is in `misses` as `already 90 overdue`, because of a `wake` at 100.
- A `wake` that names a queued run makes every open run incomplete. This is in NOTES.md's open questions too.
- With memory full at `STET_MEMORY=64M`, `misses` for 70,000 runs resets the connection with no `error:` line, until another trace is forgotten. With memory full at 256M or 1G, it answered.

### Tried, with nothing wrong
- 4,000 random traces from a simulated machine of my own, with sleeps, chains, deadlocks and backlogs, in shuffled and repeated datagrams. In the half without losses, every step of each run that `explain` shows, and every line of `causes`, was right. In the other half there was no false miss, just the runs that overlap a loss were incomplete, and no sleeping tick was inverted.
- The largest ticks, deadlines, priorities and run numbers, `--history` from 0 to 2^48, empty and full-size bad datagrams, and odd command lines.
- Four benches and two engineers at once, beside a client that never reads. A collector that starts in the middle of a trace.
- 12.8 million records in one trace, in a steady 31 MB. 255 sleeping runs that nearly fill the history, 255 full backlogs, and a chain of 255 locks that ends at a sleeper. The slowest report took 4 s, for 97,000 long lines.

## 2027-01-08, at 6c55870
A second review of the same code, so the bug above is still there. I looked at timing, losses, the limits and the network. Tasks, priorities and deadlines are as above, unless they're given.

### Bug: a few losses in a backlogged trace make the collector lose many more, for every bench
Two benches send for 10 s, one record to a datagram. Together they send about a ninth of the 100,000 a second that README.md says it kept up with.
- **Trace 1** has tasks 0 to 29, all of priority 30. Each begins with 900 runs `ready`. Then they take turns: a `ready` for the task's next run, a `switch` to its oldest, and that one's `finish` a tick later. It sends 10,000 records a second, and one in a hundred is lost on the way.
- **Trace 2** sends 1,000 records a second, and none is lost on the way. Its 2,000 runs are all on time.

**The right answer** is `lost 1000` for trace 1, and `lost 0` for trace 2, with all its runs on time. The backlogs are within the limits, and nobody asks for a report meanwhile. README.md says that "a datagram costs about the same whatever its trace holds".

**The program** falls behind, and drops over a third of what both benches send. Three tries gave about the same. It does count them as lost.

| Trace 1 has | Lost in trace 1 | Lost in trace 2 | Task 0 of trace 2 |
|-|-|-|-|
| The losses alone | 1,000 | 0 | on time 250 |
| The backlogs alone | 0 | 0 | on time 250 |
| Both | 36,945 | 3,629 | on time 143, incomplete 106 |

It recovers once the losses stop. It takes several backlogged tasks: at 20,000 records a second, three were fine, and with ten, 2,000 losses became 3,193.

### For the owner to decide
I saw each of these. They follow the documents, or the documents don't say, but they could hurt a user.

**A wrong answer**
- **One lost record makes a deadlock read as an inversion.** Run 1 deadlocks with task 4 at 3, and both `wait` records arrive. A `clock` is lost at 4, run 2 is `ready` at 101, and task 3 runs until 1000. Run 1 isn't in `misses`, run 2 has `inverted 898`, and `causes` blames task 3 for those ticks, with no doubt shown. Without the loss, both are misses, `in a DEADLOCK`, and neither is inverted. A run that's stuck for good sends nothing that could put this right. README.md's list of what can hide a late run leaves it out.
- **One stray high tick makes a false miss.** Run 1 is `ready` at 0 and finishes at 5, but a `clock` between them says 2^32 + 2. It stays in `misses` as `already 4294967288 overdue`, and those ticks swamp its task's block in `causes`. Its line does say that there was a contradiction.
- **A holder that keeps its lock between runs gets a bystander blamed.** Task 4 takes lock 5 in one run, and releases it in its next. Run 1 waits for it meanwhile, and is inverted by task 3, which made no difference. That's what the ticket mended for sleeps, but PROTOCOL.md says to send no `sleep` between runs.
- **A run is judged by the priority in its `ready`,** which no document says. One that's `ready` at priority 5, and is then raised to 30, is blocked by task 3 for 37 ticks with `inverted 0`.
- **A new name applies to old runs too.** If lock 5 is `bus` and is later named `log`, an earlier blockage reads `lock 5 (log)`.

**An inversion can be hidden**
- A run whose `ready` is lost is never explained, though all its other records arrive. It waits 495 ticks for task 3's lock, and `inversions` is empty. Rule 4 promises to tell of a run that "began to wait after a loss", and README.md's limits don't have this exception.

**Records that needn't be lost**
- **Repeats count toward the 1,024 that may wait.** A datagram comes after 401 later ones, a few milliseconds late. If those are sent once, the run is on time. If each is sent three times, it's incomplete. Rule 6 says that repeats change no result.
- **Near the top rate, one loss sets off many.** At 1.6 million records a second in datagrams of 400, nothing was lost in 4 s. With one datagram left out, about a million records were. In datagrams of 80, with every run on time, just that one was.
- **A small backlog slows the intake far more than README.md's "twice" suggests.** With the turns of trace 1 above, in large datagrams, 30 tasks that keep up go in at 2.2 million records a second. If each is two runs behind, it's 220,000, and for 100 such tasks it's 81,000. One task that's 900 behind, and only ever works, gives 260,000.

**Others**
- Asking `explain` for each of 80,000 misses takes 48 s, where `misses` lists them in 0.1 s. No record was lost meanwhile.
- A last command with no newline, as from `printf traces`, gets no reply.

### Tried, with nothing wrong
- 82,000 random traces with losses, ticks that go back and wrong run numbers, at `--history` 6, 25 and 100,000, and 104 more with bursts of up to 1,000 `ready` records. Nothing panicked. `tasks`, `misses`, `incomplete`, `inversions` and `explain` agreed with each other, and each task's block was the sum of its runs' own. This compared the reports with each other, and not with the truth.
- Steady streams for 25 s with every run late, at 100,000 records a second singly and 800,000 in datagrams of 80. One lost datagram in streams of up to 1.2 million a second, in datagrams of 80 and 400.
- A datagram that's 190 ms late, which is taken, and one that's 210 ms late, which is lost. Runs on each side of the history's limit.
- A second collector on the same UDP port, which is refused. Pipelined commands, half-closed connections, CR LF, tabs and overlong lines.
