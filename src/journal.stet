// Keeps runs that an engineer may ask about, and drops the oldest when it's full.
import shared_state { Queue, Visitor }
import ./records { RunNumber, TaskId }
import ./run { Account }
import ./outcome { Unseen }

const max_weight = 1_000_000

pub type Entry = run(Account) | unseen(Unseen)

pub type Journal {
  pub readonly entries: Queue<Entry> = Queue(),
  pub readonly dropped: Int = 0,
  weight: Int = 0,
}

pub fn Journal.new() -> Journal { Journal {} }

pub fn Journal.visit_tables(edit self, edit visitor: Visitor) { @entries.visit(edit visitor) }

// Returns the entry's place, which counts the entries that have been dropped too.
pub fn Journal.add(edit self, take entry: Entry) -> ignorable Int {
  place = @dropped + @entries.size()
  @weight += entry.weight()
  @entries.push_back(entry)
  while @weight > max_weight and @entries.size() > 1 {
    oldest = @entries.pop_front() else panic("the journal isn't empty")
    @weight -= oldest.weight()
    @dropped += 1
  }

  place
}

// Puts a newer account of a run in its place, unless that has been dropped.
pub fn Journal.replace(edit self, place: Int, run: Account) {
  edit entry = @entries.get_to_edit(place - @dropped) else return
  @weight -= entry.weight()
  entry = :run(run)
  @weight += entry.weight()
}

// Roughly its size in memory, counted in steps.
fn Entry.weight(self) -> Int {
  :run(run) = self else return 10
  10 + run.steps.sum(step => if step.activity is :blocked(by) { 1 + by.links.size } else { 1 })
}

pub fn Journal.find(self, task: TaskId, number: RunNumber) -> Account? {
  for place in 0..@entries.size() {
    if @entries.get(place) is some(:run(run)) and run.summary.is_named(task, number) { return run }
  }

  none
}
