# Notes

## Open questions about the spec
- **What does the bench send?** The spec gives no format, so PROTOCOL.md defines one. Each record carries its task's priority and run number, and a wait names the lock's holder, so that runs after a loss can still be judged. A bench with a fixed format would need a translator.
- **Does the flight computer have one processor?** We assume so. Locks that are shared between processors can't be described.
- **Can a task sleep in the middle of a run?** The spec has only three kinds of tick, so such time counts as interrupted, and as an inversion if a less urgent task runs meanwhile.
- **Must results outlive the collector?** We assume not. They're kept in memory, so fetch the reports before stopping it.
- **Is the bench's network trusted?** We assume so. Nobody signs in, on either port.

## Rules that must always hold
1. A run's working, interrupted and blocked ticks add up exactly to its response time.
2. A run that overlaps lost records is marked incomplete, and is never counted as on time.
3. Every reported blockage names the lock and the task that held it then.
4. When my task is held up by a less urgent one, I'm told, however long the chain of waiting.
5. A task's tightest margin is the smallest of all its complete runs, and the sequence shown is that run's, with no tick left out.
6. Datagrams that are repeated, or arrive a little out of order, don't change any run's result.
7. No run goes missing: each is on time, late, incomplete or still open.
