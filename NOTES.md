# Notes

README.md explains the words that are used here.

## Rules that must always hold
Rules 4 and 8, and the second half of rule 9, hold within README.md's limits.

1. A run's working, interrupted and blocked ticks add up exactly to its response time.
2. A run that overlaps lost records is marked incomplete, and is never counted as on time. A complete run has no unknown tick.
3. Every reported blockage names the lock and the task that held it then.
4. When my task is held up by a less urgent one, I'm told, however long the chain of waiting, and even if its run is still open, or began to wait after a loss.
5. A task's tightest margin is the smallest of all its complete runs, and the sequence shown is that run's, with no tick left out.
6. Datagrams that arrive a little out of order, or are repeated, even while they wait, never change any run's result.
7. No run goes missing: each is on time, late, incomplete or still open.
8. If the records that arrived show that a run passed its deadline, I find it in `misses`, and I never find one there that met its deadline.
9. A complete run is never given an inversion for ticks that it spent behind an earlier run of its own task. Short of a contradiction, no run keeps one for ticks that the records show it spent there.
10. Each explained tick of a block's runs is charged to exactly one cause, so the block's ticks and inverted ticks add up exactly to its runs' own.
11. A queued tick is never charged to something that no earlier run of its task was doing then.
12. The ticks in which a run is known to be asleep are never told as an inversion of that run.
13. The run number in a `wake` never changes any report.
14. No run is told as queued for ticks that come after the `finish` of the run before it.

## Other rules

### Results
- A run that finishes exactly at its deadline is on time.
- If a task's runs tie for the tightest margin, or for the most inverted ticks, the earliest is shown.
- `inversions` and a task's count of inverted runs cover every run once, whether it has ended or not.
- A trace that's forgotten while its bench is still sending begins again, with its earlier records counted as lost.

### Losses and contradictions
- Overlap goes by record numbers: a run is incomplete if any record between its `ready` and its `finish` is lost, whichever task that record was about.
- A datagram repeats a waiting one only if it has the same `first` and as many records. Any other counts toward the 1,024 that may wait, even if all its records are waiting already.
- A record that contradicts earlier ones is treated as if records were lost before it. That's a tick that goes back, a lock with two holders, a wait, a sleep or a finish without the processor, or a run out of order: a `ready` for a run that was already mentioned, a `ready` that skips run numbers while a run is open, or any other record from a run that's behind an open one.
- Ticks that go back in a loss aren't a contradiction.
- A run that begins after a loss is judged as usual. Its sequence says so where the loss has hidden who was running, or whether a holder was blocked too, and an inversion may be missed there.

### Incomplete runs
- An incomplete run has no response time or margin, and is never a task's worst. It's explained up to the last record before it was cut off.
- Runs whose `ready` never came are counted as incomplete, once a later run number shows that they began. If an incomplete run finishes and its task's next `ready` skips some, with no loss or contradiction between, they're taken to have begun in an earlier loss and to be going on still. Runs from before the collector started are incomplete too.
- A record shows that its actor's run, and each later run of that task that has begun, lasted up to its tick. From then on such a run is *known to last* until its `finish`, or the last record before the next loss or contradiction. So is a run that's cut off by the history or the backlog, since nothing was lost. A record of run 0 or of a finished run shows nothing.
- If an incomplete run is known to be going on, and a later run of its task acts, the earlier one is known to last only until the record before. That isn't counted as a contradiction.
- Dropping a trace's open runs for lack of memory or time also ends what's known of its incomplete runs, as a loss does.
- An incomplete run whose `ready` came is a miss once it's known to have lasted past its deadline. It's listed and counted as overdue once, and `already N overdue` goes up to the latest tick that it's known to have lasted to.

### Explaining a run again after a loss
- A run that a loss cut off is explained again for as long as it's known to last, and so after each further loss. It's told there as a run that began after the loss would be, though it isn't open. No other incomplete run is explained again, and nor is any run once a contradiction has come after its `ready`.
- If the ticks went back in the loss, the run is explained again only past the tick where its sequence had ended, so an inversion in the ticks that come twice isn't told.
- If a later run of its task acts, a run's sequence stops, and its next `switch`, `wait` or `sleep` takes it up again. The ticks between are called unknown because records were lost, though none went missing just then.
- The ticks between two explained stretches are one unknown step, and a sequence may begin with one.

### Run 0, finished runs and sleeps
- A run counts as *finished* once its own `finish` has come, or that of a later run of its task.
- A run may finish twice, if the `switch` that gave its task the processor named that same run, as when a task starts again at run 1. After a `switch` that named run 0 or another finished run, it's a `finish` without the processor.
- What a task does in run 0 or in a finished run isn't the doing of any other run. While it has the processor there, the run whose turn it is reads `interrupted by` that task, like any other. While it waits there, or sleeps there from after a run's `ready`, that run is interrupted and can be inverted. For a chain of waiting, the task still waited or slept in those same ticks.
- A `wake` for a task that isn't known to be asleep ends nothing, and isn't in itself a contradiction. So after a loss, a holder that has only sent a `wake` may still be blocked too.

### Queued runs
- While a run is queued, any blockage or inversion belongs to the earlier run.
- A run is queued from its `ready` up to the latest tick that an earlier run is known to have lasted to, even if that run is incomplete or its `ready` never came. So a later record can change the sequence of an open run, or of one that a loss, the history or the backlog cut off. Unknown ticks stay unknown. Later means in the order of the records, even if the ticks have gone back.
- A run that a contradiction came after isn't changed in that way, unless the history or the backlog had already cut it off.

### Causes
- A miss with no explained tick counts only in its block's first line.
- Names, priorities, run numbers and INVERSION remarks never tell causes apart.
- A queued tick takes its cause from an earlier run however far back that run is, and however it ended. If a loss has hidden that a still earlier run was going on, the sequence that's shown is gone by, until a later record changes it.
- A block takes its runs in order. So the cause with the most ticks can be among the `other causes`, and so can `working`.
- A block doesn't say when one of README.md's limits left a queued tick untraced, so its `interrupted by its own earlier run` looks just like a loss's.
- Causes, and the lines under a blockage, go by most ticks, and then by their wording without names, byte by byte. None has 0 ticks.
