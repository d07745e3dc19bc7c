// Keeps runs that an engineer may ask about, and drops the oldest when it's full.
import shared_state { Queue, Visitor }
import ./fifo { Fifo }
import ./records { RunNumber, TaskId }
import ./run { Account, Summary }
import ./outcome { Unseen }

const max_weight = 1_000_000
const max_shares = 2_000_000  // that its runs have inherited, which never makes it drop one

pub type Entry = run(Account) | brief(Summary) | unseen(Unseen)

pub data RunId { task: TaskId, number: RunNumber }

pub spec fn id_of(run: Account) -> RunId {
  RunId { task: run.summary.start.actor.task.id, number: run.summary.start.actor.run }
}

pub spec fn Entry.id(self) -> RunId {
  match self {
    :run(run) => id_of(run)
    :brief(it) => RunId { task: it.start.actor.task.id, number: it.start.actor.run }
    :unseen(runs) => RunId { task: runs.task, number: runs.first }
  }
}

pub fn Entry.summary(self) -> Summary? {
  match self {
    :run(run) => run.summary
    :brief(summary) => summary
    :unseen(_) => none
  }
}

pub spec fn Entry.is_miss(self) -> Bool { @summary() is some(it) and it.is_miss() }

// The place of a run that has inherited some shares, and how many.
data Heir { place: Int, shares: Size }

pub type Journal {
  pub readonly entries: Fifo<Entry> = Fifo(),
  pub readonly dropped: Int = 0,
  weight: Int = 0,
  heirs: Queue<Heir> = Queue(),
  shares: Int = 0,
  is_brief: Bool = false,  // whether runs that are put in leave their sequences behind
  pub readonly listed: ProofOnly<List<RunId>> = proof_only([]),  // by place, even if dropped
}
  // Each run that was listed is still there, or is counted as dropped.
  claim @dropped >= 0 and @listed.size == @dropped + @entries.items.size
  claim every i, entry in @entries.items { entry.id() == @listed[@dropped + i] }

pub spec fn Journal.has_no_repeats(self) -> Bool {
  every i in 0..@listed.size, j in i + 1..@listed.size { @listed[i] != @listed[j] }
}

pub spec fn Journal.has_only_misses(self) -> Bool {
  every entry in @entries.items { entry.is_miss() }
}

pub spec fn Journal.run_count(self, task: TaskId) -> Int { @listed.count(id => id.task == task) }

pub spec fn Journal.has_at(self, place: Int, id: RunId) -> Bool {
  0 <= place < @listed.size and @listed[place] == id
}

pub fn Journal.new() -> Journal { Journal {} }

// A copy to bring up to date for a report. A list shows no sequences, so those of the runs that are
// still going on needn't all be in memory at once, or crowd others out.
pub fn Journal.brief_copy(self) -> Journal { Journal { ..self, is_brief: true } }

fn Journal.as_kept(self, take entry: Entry) -> Entry {
  if @is_brief and entry is :run(run) { :brief(run.summary) } else { entry }
}

pub fn Journal.visit_tables(edit self, edit visitor: Visitor) {
  @entries.visit(edit visitor)
  @heirs.visit(edit visitor)
}

// Returns the entry's place, which counts the entries that have been dropped too.
pub fn Journal.add(edit self, take entry: Entry) -> ignorable Int {
  claim @listed == old @listed + [(old entry).id()] and result == (old @listed).size
  claim if (old self).has_only_misses() and (old entry).is_miss() { @has_only_misses() }

  place = @dropped + @entries.size()
  kept = @as_kept(entry)
  @make_room_for_shares(place, kept)
  @weight += kept.weight()
  @listed = proof_only(@listed + [kept.id()])
  @entries.push_back(kept)
  @make_room()
  place
}

fn Journal.make_room(edit self) {
  claim @listed == old @listed and @dropped >= old @dropped
  claim identical(@entries.items, (old @entries).items[@dropped - old @dropped..])

  while @weight > max_weight and @entries.size() > 1 {
    @weight -= @entries.pop_front().weight()
    @dropped += 1
  }
}

// The oldest runs give up what they inherited, if an entry that's about to be put in needs the
// room.
fn Journal.make_room_for_shares(edit self, place: Int, entry: Entry) {
  claim @listed == old @listed and @dropped == old @dropped
  claim if (old self).has_only_misses() { @has_only_misses() }

  :run(run) = entry else return
  shares = run.inherited?.size else return
  @shares += shares
  while @heirs.first() is some(oldest) and (oldest.place < @dropped or @shares > max_shares) {
    @shares -= oldest.shares
    if oldest.place >= @dropped {
      @entries.update(oldest.place - @dropped, it => it.disinherit())
    }

    @heirs.pop_front()
  }

  @heirs.push_back(Heir { place, shares })
}

fn Entry.disinherit(edit self) {
  if edit self is :run(run) { run.inherited = none }
}

// Puts a newer account of a run in its place, unless that has been dropped. It may be a longer one.
pub fn Journal.replace(edit self, place: Int, run: Account) {
  proved require @has_at(place, id_of(run))
  claim @listed == old @listed
  claim if place >= @dropped { @entries.items[place - @dropped] == @as_kept(:run(run)) }
  claim if (old self).has_only_misses() and run.summary.is_miss() { @has_only_misses() }

  if place < @dropped { return }
  kept = @as_kept(:run(run))
  @make_room_for_shares(place, kept)
  @weight += @entries.update(place - @dropped, entry => {
    before = entry.weight()
    entry = kept
    entry.weight() - before
  })

  @make_room()
}

// Roughly its size in memory, counted in steps.
fn Entry.weight(self) -> Int {
  :run(run) = self else return 10
  10 + run.steps.sum(step => if step.activity is :blocked(by) { 1 + by.links.size } else { 1 })
}

pub fn Journal.find(self, task: TaskId, number: RunNumber) -> Account? {
  for place in 0..@entries.size() {
    if @entries.at(place) is :run(run) and run.summary.is_named(task, number) { return run }
  }

  none
}
