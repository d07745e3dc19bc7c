# Reviews

## 2027-01-08, at caa8d09
I ran the built program, with a bench written from PROTOCOL.md. Below, tasks 1, 3 and 4 have priorities 30, 10 and 40. Tasks 3 and 4 are always run 0, a run is task 1's, and each deadline is 10.

### Bug: a run is told as queued behind one that has finished, and its inversion is hidden
Task 1 goes on for a moment after its `finish`, and the bench still gives it the old run number. Nothing is lost.

| Tick | Records |
|-|-|
| 0 | Task 3 has a `switch` and takes lock 5. Run 1 is `ready` and has a `switch`. |
| 5 | Run 1 finishes, and then has another `switch`. |
| 6 | Run 1 waits for lock 5, held by task 3. Task 3 has a `switch`. |
| 10 | Run 2 is `ready`. |
| 50 | Task 3 releases the lock. Run 2 has a `switch`. |
| 55 | Run 2 finishes. |

**The right answer** has run 2 inverted for 40 ticks, as in `10..50 interrupted by task 3; INVERSION: task 3 has priority 10, below 30`. That's what the program says if the second `switch` and the `wait` name run 0. By NOTES.md, a run is queued "up to the latest tick that an earlier run is known to have lasted to", and once a run's `finish` has come, a record that names it "shows nothing about how long any run lasted". Run 1 ended at 5, before run 2 began. So rule 4 applies: task 1 was held up by a less urgent task, and I should be told.

**The program** shows nothing in `inversions`, `inverted 0` in `tasks`, and no contradiction in `traces`. `causes` puts the 40 ticks down to `its own earlier run`, and `worst` gives

    task 1 run 2: late, ready at 10, deadline 10, response 45, margin -35, working 5, interrupted 40, blocked 0, inverted 0
      10..50 interrupted by its own earlier run
      50..55 working

It gives the same answers with no lock, if run 1 sleeps at 6 and no `wake` comes. PROTOCOL.md says not to send that sleep, but nothing tells a bench that does. A `sleep` straight after each `finish` does count as a contradiction, and the next run is still told as behind the finished one.

### For the owner to decide
I saw each of these. They follow the documents, but could hurt a user.

**A late run can be hidden**
- A bench that sends each run's `wake` just before its `ready` has every run `incomplete because no ready record came`. Three runs that were each 35 ticks late left `misses` empty. This is an open question in NOTES.md.
- A reboot under the same trace number, a task that restarts at run 1, and one stray high record number each hid a late run, as README.md warns. Only the counts in `traces` hint at it.

**An inversion can be hidden**
- After a loss, a `wake` doesn't have a run explained again. Run 1 sleeps at 2, a record is lost, and it wakes at 20. Task 3 then runs until run 1's `switch` at 80. Those 60 ticks are unknown, and `inversions` is empty.
- If the bench sends no `wake`, the time that a run is kept from the processor after its sleep reads `asleep`, even while a less urgent task runs.

**An inversion can be made up**
- If one record is lost after a holder goes to sleep, the task that runs meanwhile is blamed. Task 4 takes lock 5 and sleeps, a record is lost, and then run 1 is `ready` and waits for the lock, while task 3 runs for 14 ticks. Run 1 is complete, with `inverted 14`. Its steps say `which may be blocked too`, but `tasks` and `causes` show no doubt.
- The same happens with no loss if a test starts while tasks are asleep, and the bench just sends their `sleep` records first, as PROTOCOL.md seems to ask. Each is a contradiction, which forgets the sleeps before it. It works if each has its own `switch` first, which PROTOCOL.md doesn't say.
- A run that's `ready` while its task sleeps in run 0 is inverted by whatever less urgent task runs. This is the other open question in NOTES.md.

**Others**
- A `wake` that names a finished run is harmless until that run's `finish` is lost. Then a run that finished at 5 is in `misses` as `already 90 overdue`, because of a `wake` at 100.
- A `wake` that names a queued run makes every open run incomplete. This is in NOTES.md's open questions too.
- With memory full at `STET_MEMORY=64M`, `misses` for 70,000 runs resets the connection with no `error:` line, until another trace is forgotten. With memory full at 256M or 1G, it answered.

### Tried, with nothing wrong
- 4,000 random traces from a simulated machine of my own, with sleeps, chains, deadlocks and backlogs, in shuffled and repeated datagrams. In the half without losses, every step of each run that `explain` shows, and every line of `causes`, was right. In the other half there was no false miss, just the runs that overlap a loss were incomplete, and no sleeping tick was inverted.
- The largest ticks, deadlines, priorities and run numbers, `--history` from 0 to 2^48, empty and full-size bad datagrams, and odd command lines.
- Four benches and two engineers at once, beside a client that never reads. A collector that starts in the middle of a trace.
- 12.8 million records in one trace, in a steady 31 MB. 255 sleeping runs that nearly fill the history, 255 full backlogs, and a chain of 255 locks that ends at a sleeper. The slowest report took 4 s, for 97,000 long lines.
