# Notes

## Open questions about the spec
- **What does the bench send?** The spec gives no format, so PROTOCOL.md defines one. Each record carries its task's priority and run number, and a wait names the lock's holder, so that runs after a loss can still be judged. A bench with a fixed format would need a translator.
- **Does the flight computer have one processor?** We assume so. Locks that are shared between processors can't be described.
- **Can a task sleep in the middle of a run?** The spec has only three kinds of tick, so such time counts as interrupted, and as an inversion if a less urgent task runs meanwhile.
- **Must results outlive the collector?** We assume not. They're kept in memory, so fetch the reports before stopping it.
- **Is the bench's network trusted?** We assume so. Nobody signs in, on either port, and one stray datagram with a far higher record number makes the rest of its trace be ignored.
- **Can numbering start again within a trace?** We assume not. If a bench reboots and keeps its trace number, its records are ignored as repeats until their numbers pass the old ones. If a task restarts at run 1, each `ready` is a contradiction until it passes its old runs. Either way those runs are in no report, even late ones, and only the counts in `traces` hint at it.
- **May a miss go unlisted at a limit?** It can, which falls short of rule 8. A run isn't watched once it's dropped for lack of memory, or its task has 1,000 later incomplete runs. If it passes its deadline only after that, it's incomplete but not a miss. Watching them all would take memory without bound.
- **May a report make the collector lose records?** It can. Nothing is read while a report is gathered, and `misses` takes 0.3 s with 100 overdue runs that nearly fill the history. What overflows the socket's buffer meanwhile is lost. The alternative is to gather from a copy, on another core.

## Rules that must always hold
1. A run's working, interrupted and blocked ticks add up exactly to its response time.
2. A run that overlaps lost records is marked incomplete, and is never counted as on time. A complete run has no unknown tick.
3. Every reported blockage names the lock and the task that held it then.
4. When my task is held up by a less urgent one, I'm told, however long the chain of waiting, and even if its run is still open, or began to wait after a loss.
5. A task's tightest margin is the smallest of all its complete runs, and the sequence shown is that run's, with no tick left out.
6. Datagrams that are repeated, or arrive a little out of order, don't change any run's result.
7. No run goes missing: each is on time, late, incomplete or still open.
8. If the records that arrived show that a run passed its deadline, I find it in `misses`, and I never find one there that met its deadline.
9. A complete run is never given an inversion for ticks that it spent behind an earlier run of its own task. Short of a contradiction, no run keeps one for ticks that the records show it spent there.

## Other rules
- A run that finishes exactly at its deadline is on time. Of runs with the same margin, the earliest is the worst.
- Overlap goes by record numbers: a run is incomplete if any record between its `ready` and its `finish` is lost, whichever task that record was about.
- An incomplete run has no response time or margin, and is never a task's worst. It's explained up to the last record before it was cut off.
- A run that a loss cut off is explained again from the next `switch` or `wait` whose actor is that run, for as long as it's known to last, and so after each further loss. It's told there as a run that began after the loss would be. It stays incomplete, and isn't open. A contradiction ends the account of every earlier run for good, and no other incomplete run is explained again.
- The ticks between are one unknown step, which counts toward no total. A sequence may begin with one but never ends with one, and no step is empty. If the ticks went back in the loss, only those after the end of the run's account are added to it.
- A record shows that its actor's run, and each later run of that task that has begun, lasted up to its tick. From then on such a run is *known to last* until its `finish`, or the last record before the next loss or contradiction. So is a run that's cut off by the history or the backlog, since nothing was lost. Run 0 shows nothing.
- An incomplete run whose `ready` came is a miss once it's known to have lasted past its deadline. It's listed and counted as overdue once, and `already N overdue` goes up to the latest tick that it's known to have lasted to.
- If an incomplete run is known to be going on, and a later run of its task acts, the earlier one is known to last only until the record before. That isn't counted as a contradiction, and if a loss cut the earlier one off, its next `switch` or `wait` has it explained again. Once a run's `finish` has come, a record that names it or an earlier run shows nothing about how long any run lasted.
- Runs whose `ready` never came are counted as incomplete, once a later run number shows that they began. If an incomplete run finishes and its task's next `ready` skips some, with no loss or contradiction between, they're taken to have begun in an earlier loss and to be going on still. Runs from before the collector started are incomplete too.
- A run that begins after a loss is judged as usual. Its sequence says so where the loss has hidden who was running, or whether a holder was blocked too, and an inversion may be missed there.
- A record that contradicts earlier ones is treated as if records were lost before it. That's a tick that goes back, a lock with two holders, a wait or a finish without the processor, or a run out of order: a `ready` for a run that was already mentioned, a `ready` that skips run numbers while a run is open, or any other record from a run that's behind an open one.
- A waiter is blocked only while someone holds the lock. All other time without the processor is interrupted, even if no task runs.
- A run that's queued behind an earlier run of its own task is interrupted. Any blockage or inversion then belongs to the earlier run. It's queued from its `ready` up to the latest tick that an earlier run is known to have lasted to, even if that run is incomplete or its `ready` never came. So a later record can change the sequence of an open run, or of one that a loss, the history or the backlog cut off. Unknown ticks stay unknown. A run that a contradiction came after isn't retold, unless the history or the backlog had already cut it off. Later means in the order of the records, even if the ticks have gone back.
- A tick is inverted if a holder in the run's chain is less urgent, or a less urgent task has the processor. In a deadlock only the holders count, and equal priorities never do.
- `inversions` and a task's count of inverted runs cover every run once, whether it has ended or not. An open run counts up to the latest tick. Of a task's runs that lost equally many ticks, the earliest is shown.
- Dropping a trace's open runs for lack of memory or time also ends what's known of its incomplete runs, as a loss does.
- A trace that's forgotten while its bench is still sending begins again, with its earlier records counted as lost.
