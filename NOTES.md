# Notes

## Open questions about the spec
- **May a run finish twice?** Yes, if the `switch` that gave its task the processor named that same run, as when a task starts again at run 1. After a `switch` that named run 0 or another finished run, it's a `finish` without the processor.
- **Is a datagram a repeat if its records are all waiting already, but in datagrams of other sizes?** No. It counts toward the 1,024, as any that overlaps does.
- **Is a run asleep if its task goes to sleep in run 0, or in a finished run, after that run's `ready`?** No, just as it isn't blocked by a wait there. It's interrupted, and can be inverted, though for a chain of waiting its task slept in those same ticks.

## Rules that must always hold
Rules 4 and 8, and the second half of rule 9, hold within README.md's limits.

1. A run's working, interrupted and blocked ticks add up exactly to its response time.
2. A run that overlaps lost records is marked incomplete, and is never counted as on time. A complete run has no unknown tick.
3. Every reported blockage names the lock and the task that held it then.
4. When my task is held up by a less urgent one, I'm told, however long the chain of waiting, and even if its run is still open, or began to wait after a loss.
5. A task's tightest margin is the smallest of all its complete runs, and the sequence shown is that run's, with no tick left out.
6. Datagrams that are repeated, or arrive a little out of order, don't change any run's result.
7. No run goes missing: each is on time, late, incomplete or still open.
8. If the records that arrived show that a run passed its deadline, I find it in `misses`, and I never find one there that met its deadline.
9. A complete run is never given an inversion for ticks that it spent behind an earlier run of its own task. Short of a contradiction, no run keeps one for ticks that the records show it spent there.
10. Each explained tick of a block's runs is charged to exactly one cause, so the block's ticks and inverted ticks add up exactly to its runs' own.
11. A queued tick is never charged to something that no earlier run of its task was doing then.
12. The ticks in which a run is known to be asleep are never told as an inversion of that run.
13. A trace with no `sleep` or `wake` gets the same reports as it did before there were such records, except where those broke rule 6 or 15.
14. The run number in a `wake` never changes any report.
15. No run is told as queued for ticks that come after the `finish` of the run before it.
16. A datagram that's repeated while it waits never changes any run's result.

## Other rules
- A run that finishes exactly at its deadline is on time. Of runs with the same margin, the earliest is the worst.
- Overlap goes by record numbers: a run is incomplete if any record between its `ready` and its `finish` is lost, whichever task that record was about.
- An incomplete run has no response time or margin, and is never a task's worst. It's explained up to the last record before it was cut off.
- A run that a loss cut off is explained again from the next `switch`, `wait` or `sleep` whose actor is that run, for as long as it's known to last, and so after each further loss. It's told there as a run that began after the loss would be. It stays incomplete, and isn't open. A contradiction ends the account of every earlier run for good, and no other incomplete run is explained again.
- All of a run's stretches after losses share one history. Once that's used up it's never explained again, so a later inversion of its isn't shown.
- Ticks that go back in a loss aren't a contradiction. The run is explained again only past the tick where its account had ended, so an inversion in the ticks that come twice isn't told.
- If a later run of its task acts, a run's account stops, and its next `switch`, `wait` or `sleep` takes it up again. The ticks between are called unknown because records were lost, though none went missing just then.
- The ticks between two stretches are one unknown step, which counts toward no total. A sequence may begin with one but never ends with one, and no step is empty.
- A record shows that its actor's run, and each later run of that task that has begun, lasted up to its tick. From then on such a run is *known to last* until its `finish`, or the last record before the next loss or contradiction. So is a run that's cut off by the history or the backlog, since nothing was lost. Run 0 shows nothing, and so nor does a `wake`.
- An incomplete run whose `ready` came is a miss once it's known to have lasted past its deadline. It's listed and counted as overdue once, and `already N overdue` goes up to the latest tick that it's known to have lasted to.
- If an incomplete run is known to be going on, and a later run of its task acts, the earlier one is known to last only until the record before. That isn't counted as a contradiction. Once a run's `finish` has come, a record that names it or an earlier run shows nothing about how long any run lasted.
- Runs whose `ready` never came are counted as incomplete, once a later run number shows that they began. If an incomplete run finishes and its task's next `ready` skips some, with no loss or contradiction between, they're taken to have begun in an earlier loss and to be going on still. Runs from before the collector started are incomplete too.
- A run that begins after a loss is judged as usual. Its sequence says so where the loss has hidden who was running, or whether a holder was blocked too, and an inversion may be missed there. If the loss hid a deadlock or a holder's sleep, a less urgent task that has the processor is still blamed.
- A record that contradicts earlier ones is treated as if records were lost before it. That's a tick that goes back, a lock with two holders, a wait, a sleep or a finish without the processor, or a run out of order: a `ready` for a run that was already mentioned, a `ready` that skips run numbers while a run is open, or any other record from a run that's behind an open one.
- A waiter is blocked only while someone holds the lock. All other time without the processor is interrupted, even if no task runs. So is a sleep, whose step reads `asleep` whatever ran meanwhile.
- A sleep ends at its task's `wake`, or at anything that would end a wait: its task's `switch`, `take`, `wait`, `give up` or `finish`, a loss or a contradiction. One in run 0 or in a finished run also ends at its task's `ready`. A sleeping task takes no entries of history.
- A `wake` for a task that isn't known to be asleep ends nothing, and isn't in itself a contradiction. So after a loss, a holder that has only sent a `wake` may still be blocked too.
- If a chain of waiting ends at a holder that's asleep, in whichever run, the step says that it slept in place of what ran.
- A run that's queued behind an earlier run of its own task is interrupted. Any blockage or inversion then belongs to the earlier run. It's queued from its `ready` up to the latest tick that an earlier run is known to have lasted to, even if that run is incomplete or its `ready` never came. So a later record can change the sequence of an open run, or of one that a loss, the history or the backlog cut off. Unknown ticks stay unknown. A run that a contradiction came after isn't retold, unless the history or the backlog had already cut it off. Later means in the order of the records, even if the ticks have gone back.
- While its task has the processor in run 0 or in a finished run, a run is `interrupted by` that task, like any other.
- A tick is inverted if a holder in the run's chain is less urgent, or a less urgent task has the processor. In a deadlock, or if the last holder is asleep, only the holders count. Equal priorities never do, and a run that's asleep isn't inverted.
- `inversions` and a task's count of inverted runs cover every run once, whether it has ended or not. An open run counts up to the latest tick. Of a task's runs that lost equally many ticks, the earliest is shown.
- Dropping a trace's open runs for lack of memory or time also ends what's known of its incomplete runs, as a loss does.
- A trace that's forgotten while its bench is still sending begins again, with its earlier records counted as lost.
- A task's block in `causes` covers each of its misses once, as it's told now, whether it's late, open or incomplete, and even if `misses` has dropped it. A miss with no explained tick counts only in the first line.
- A tick's cause is its step's wording, without any INVERSION remark, and for a blockage up to the last holder. Names, priorities and run numbers never tell causes apart. Unknown ticks have no cause.
- A queued tick takes the cause of the same tick in the earlier run that was under way then, however far back that run is and however it ended. It's never inverted. If no earlier run's sequence explains it, it stays `interrupted by its own earlier run`. If the ticks have gone back, a tick that comes again isn't the same tick. If a loss has hidden that a still earlier run was going on, the sequence that's told is gone by, until it's retold.
- A block takes its runs in order, and keeps the first 1,000 causes that it meets. So the cause with the most ticks can be among the `other causes`, and so can `working`.
- A block doesn't say when one of README.md's limits left a queued tick untraced, so its `interrupted by its own earlier run` looks just like a loss's.
- A cause is `enough for` a late run if it has at least as many of the run's ticks as the run was late by.
- Causes, and the lines under a blockage, go by most ticks, and then by their wording without names, byte by byte. None has 0 ticks.
