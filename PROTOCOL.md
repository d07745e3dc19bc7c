# What the bench sends

The bench sends UDP datagrams, and gets no replies. Numbers are unsigned and big-endian. A `u63` takes eight bytes, and its top bit is clear.

## A datagram
| Field | Type | |
|-|-|-|
| magic | 4 bytes | `LATE` |
| version | u8 | 1 |
| trace | u32 | Chosen by the bench. **Use a new one whenever the numbering starts again,** as at each boot. |
| first | u63 | The number of this datagram's first record. A trace's records are numbered 0, 1, 2, … |
| records | | One or more, numbered on from `first`. |

A datagram with anything wrong in it is dropped whole.

Datagrams may be repeated, and may overlap. One that comes early waits 200 ms for those before it, or until more than 1,024 are waiting. A repeat of one that's waiting, with the same `first` and as many records, is ignored at once. It doesn't count toward the 1,024, or change how long that one waits. Records that haven't come by then are lost, and are ignored if they turn up later.

## A record
Each record is its kind (u8), its tick (u63), and then the fields below. A tick is any unit of time. Ticks never go back, and several records may share one.

A trace begins with no task running or asleep, and no lock held or waited for. If a test starts in some other state, send these records first, in this order:
1. A `take` for each lock that's held.
2. For each task that's waiting or asleep, a `switch` to it, and then its `wait` or `sleep`.
3. A `switch` to the task that's running, if there is one.

Each `wait` and `sleep` needs its own `switch`, since only the task that has the processor can leave it. Without one it's a contradiction, which makes the collector forget the locks, waits and sleeps before it.

An *actor* is a task (u8), its priority (u8) and a run number (u32).
- A higher priority is more urgent. Send the task's own priority, and not one that it has inherited. A run is judged by the priority in its `ready`, whatever its later records give.
- Each task numbers its runs 1, 2, 3, …, and finishes them in that order. Run 0 is for work with no deadline, such as an interrupt handler or a background task, and has no `ready`.

| Kind | | Fields | Means |
|-|-|-|-|
| 1 | ready | actor, deadline (u63) | A run begins, and has `deadline` ticks to finish. |
| 2 | switch | actor | It gets the processor. That ends any wait or sleep of its task's. |
| 3 | idle | | No task has the processor. |
| 4 | take | actor, lock (u16) | It takes the lock or is handed it, which ends its wait. |
| 5 | release | actor, lock (u16) | It releases the lock. For a recursive lock, send only the outermost take and release. |
| 6 | wait | actor, lock (u16), holder (u8), holder's priority (u8) | It leaves the processor to wait for a lock. |
| 7 | give up | actor | It stops waiting without the lock, as at a timeout. |
| 8 | finish | actor | The run ends, and leaves the processor. |
| 9 | clock | | Nothing happened. Send one now and then, and at the end of a test, since only a later record can reveal a loss or an overdue run. |
| 10 | task name | task (u8), size (u8), name | Optional. A name is 1 to 64 bytes of printable ASCII. Repeat it now and then, in case it's lost. A new name replaces the old one, even in reports of earlier runs. |
| 11 | lock name | lock (u16), size (u8), name | The same, for a lock. |
| 12 | sleep | actor | It leaves the processor to sleep. |
| 13 | wake | actor | Its task wants the processor again. If the task isn't asleep, that ends nothing. |

A sleep ends at its task's `wake`, or at any record that would end a wait: its `switch`, `take`, `wait`, `give up` or `finish`. A `ready` also ends its task's sleep if that's in run 0 or in a finished run, but it ends no other. Without a `wake`, the time that it spends wanting the processor again is told as part of the sleep. Send no `sleep` for the time between runs, since a `finish` has already left the processor.

Every `wake` is taken as if it named run 0, so any run number will do. It ends its task's sleep, but shows nothing about whether any run began or lasted.

Once a run's `finish` has come, a `switch`, `wait` or `sleep` that names it, or an earlier run of its task, is told as if it named run 0. So a task may go on for a moment under its old run number. A `sleep` without the processor is still a contradiction, and a `finish` has left the processor.
