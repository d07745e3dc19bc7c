// Keeps the incomplete runs that may still be going on, since later records can show what they did
// after a loss, that they missed their deadlines, or that they were only queued.
import shared_state { Queue, Table, Visitor }
import ./fifo { Fifo }
import ./journal { Journal, id_of }
import ./outcome { Lasted, Stretch }
import ./records { RunNumber, TaskId, Tick }
import ./run { Account, Rewind, Step }
import ./schedule { Schedule }

// A run, and the places that the journals gave it when it was cut off.
pub data Watched {
  run: Account,  // It has the stretches that were explained after losses only once it's `told`.
  incomplete_place: Int,
  miss_place: Int?,
  explained_until: Tick,       // the end of its latest stretch, or else of its run's sequence
  queued_until: Tick = 0,      // Its stretches up to here turned out to be behind an earlier run.
  entries: Size?,              // the history that they've taken, or none if it can have no more
  rewinds: List<Rewind> = [],  // Like the stretches, these are there only once it's `told`.
}

pub fn Watched.task(self) -> TaskId { @run.summary.start.actor.task.id }

pub fn Watched.number(self) -> RunNumber { @run.summary.start.actor.run }

// Whether this is the same run as `before`, known to have lasted as long as any news of it says.
pub spec fn Watched.has_learned(self, before: Watched, news: Lasted?) -> Bool {
  after = @run.summary
  was = before.run.summary
  heard = if news is some(it) and it.first <= was.start.actor.run <= it.last { it.tick } else { 0 }
  after.start == was.start
    and after.ending == was.ending
    and was.until <= after.until <= max(was.until, after.lasted)
    and after.lasted == max(was.lasted, heard)
    and @incomplete_place == before.incomplete_place
    and @miss_place == before.miss_place
}

pub spec fn Watched.is_miss_given(self, news: Lasted?) -> Bool {
  start = @run.summary.start
  @run.summary.is_miss()
    or (news is some(it)
      and it.first <= start.actor.run <= it.last
      and it.tick > start.tick + start.deadline)
}

fn Watched.learn(edit self, news: Lasted) {
  claim @has_learned(old self, news)

  if not (news.first <= @number() <= news.last) { return }
  @run.note_lasted(news.tick)

  // An earlier run was still going on after this one was cut off.
  is_retold = @run.summary.ending is :incomplete(:too_long | :backlog)
    or @run.summary.start.record >= news.consistent_since
  if news.first < @number() and is_retold {
    @run.retell_as_queued()
    @queued_until = @explained_until
  }
}

// Notes the era of its next stretch.
fn Watched.note_era(edit self, era: Int, stretch: [Step]) {
  first = stretch.first() else return
  if era > (@rewinds.last()?.era else @run.summary.start.era) {
    @rewinds.push(Rewind { from: first.from, era })
  }
}

// Whether its places in the journals are its own. If it has none among the misses, it's not there.
pub spec fn Watched.is_filed(self, misses: Journal, incomplete: Journal) -> Bool {
  incomplete.has_at(@incomplete_place, id_of(@run)) and @is_filed_in(misses)
}

pub spec fn Watched.is_filed_in(self, misses: Journal) -> Bool {
  if @miss_place is some(place) {
    misses.has_at(place, id_of(@run)) and @run.summary.is_miss()
  } else {
    not misses.listed.has(id_of(@run))
  }
}

// Whether it has turned out to be a miss since it was cut off.
pub spec fn Watched.is_new_miss(self) -> Bool { @miss_place is none and @run.summary.is_miss() }

pub fn Watched.update_incomplete(self, edit incomplete: Journal) {
  proved require incomplete.has_at(@incomplete_place, id_of(@run))

  incomplete.replace(@incomplete_place, @run)
}

pub fn Watched.update_misses(self, edit misses: Journal) {
  proved require @is_filed_in(misses) and misses.has_no_repeats() and misses.has_only_misses()
  claim misses.listed
    == if @is_new_miss() { old misses.listed + [id_of(@run)] } else { old misses.listed }
  claim misses.has_no_repeats() and misses.has_only_misses()

  if @miss_place is some(place) {
    misses.replace(place, @run)
  } else if @run.summary.has_missed_deadline() {
    misses.add(:run(@run))
  }
}

pub type Watch {
  tasks: Table<TaskId, Fifo<Watched>> = Table(),

  // These are kept apart from their runs, or each loss would copy all of a long run's sequence.
  stretches: Table<(TaskId, RunNumber), Queue<Frozen<Stretch>>> = Table(),
}
  // Each task's runs are incomplete, and in order, oldest first.
  claim every task: TaskId {
    runs = runs_of(@tasks, task)
    (every it in runs {
      it.task() == task and it.run.summary.ending is :incomplete(_)
    }) and every i in 0..runs.size, j in i + 1..runs.size { runs[i].number() < runs[j].number() }
  }

spec fn runs_of(tasks: Table<TaskId, Fifo<Watched>>, task: TaskId) -> [Watched] {
  if tasks.get(task) is some(runs) { runs.items } else { [] }
}

pub spec fn Watch.of(self, task: TaskId) -> [Watched] { runs_of(@tasks, task) }

spec fn Watch.differs_only_in(self, before: Watch, changed: TaskId) -> Bool {
  every task: TaskId { task == changed or identical(@of(task), before.of(task)) }
}

pub fn Watch.new() -> Watch {
  claim every task: TaskId { result.of(task).size == 0 }

  Watch {}
}

pub fn Watch.visit_tables(edit self, edit visitor: Visitor) {
  claim every task: TaskId { identical(@of(task), (old self).of(task)) }

  @tasks.visit_with_rows(edit visitor, Fifo.visit)
  @stretches.visit_with_rows(edit visitor, Queue.visit)
}

pub fn Watch.size(self, task: TaskId) -> Size {
  claim result == @of(task).size

  @tasks.get(task)?.size() else 0
}

pub fn Watch.oldest_run(self, task: TaskId) -> RunNumber? {
  if @size(task) > 0 { @tasks.at(task).at(0).number() } else { none }
}

pub fn Watch.busiest_task(self) -> TaskId? { @tasks.keys().max_by(task => @size(task)) }

pub fn Watch.add(edit self, take watched: Watched) {
  proved require watched.run.summary.ending is :incomplete(_)
  proved require every earlier in @of(watched.task()) { earlier.number() < watched.number() }
  spec added = old watched
  claim identical(@of(added.task()), (old self).of(added.task()) + [added])
  claim @differs_only_in(old self, added.task())

  @tasks.get_or_insert(watched.task(), Fifo()).push_back(watched)
}

// Returns the last word on it.
pub fn Watch.remove_oldest(edit self, task: TaskId, schedule: Schedule) -> Watched {
  claim (old self).of(task).size > 0
  claim result.has_learned((old self).of(task)[0], schedule.ongoing(task))
  claim identical(@of(task), (old self).of(task)[1..]) and @differs_only_in(old self, task)

  first = @tasks.at_to_edit(task).pop_front()
  oldest = @told(first, schedule)
  @stretches.remove((task, oldest.number()))
  if @tasks.at(task).size() == 0 { @tasks.remove(task) }
  oldest
}

pub fn Watch.learn(edit self, news: Lasted) {
  claim have_learned(@of(news.task), (old self).of(news.task), news)
  claim @differs_only_in(old self, news.task)

  edit runs = @tasks.get_to_edit(news.task) else return
  spec before = runs.items
  for place in 0..runs.size() {
    invariant runs.items.size == before.size
    invariant every i in 0..place { runs.items[i].has_learned(before[i], news) }
    invariant every i in place..before.size { identical(runs.items[i], before[i]) }

    number = runs.update(place, watched => {
      watched.learn(news)
      watched.number()
    })

    if number >= news.last { break }
  }
}

pub spec fn have_learned(runs: [Watched], before: [Watched], news: Lasted?) -> Bool {
  runs.size == before.size and every i in 0..runs.size { runs[i].has_learned(before[i], news) }
}

// Keeps what a run did after a loss, unless it's no longer watched.
pub fn Watch.add_stretch(edit self, take stretch: Stretch) {
  spec changed = (old stretch).actor.task.id
  claim have_learned(@of(changed), (old self).of(changed), none)
  claim @differs_only_in(old self, changed)

  actor = stretch.actor
  place = @place_of(actor.task.id, actor.run) else return
  @tasks.at_to_edit(actor.task.id).update(place, watched => {
    watched.entries = stretch.entries
    if stretch.steps.last() is some(step) { watched.explained_until = step.to }
  })

  if stretch.steps.is_empty() { return }
  @stretches.get_or_insert((actor.task.id, actor.run), Queue()).push_back(Frozen.of(stretch))
}

fn Watch.place_of(self, task: TaskId, number: RunNumber) -> Int? {
  runs = try @tasks.get(task)
  var low = 0, high = Int(runs.size())
  while low < high {
    middle = (low + high) / 2
    found = runs.at(middle).number()
    if found == number { return middle }
    if found < number { low = middle + 1 } else { high = middle }
  }

  none
}

pub fn Watch.find(self, task: TaskId, number: RunNumber) -> Watched? {
  place = try @place_of(task, number)
  @tasks.at(task).at(place)
}

// A run with all that's known of it now, and all its stretches in its sequence.
pub fn Watch.told(self, take watched: Watched, schedule: Schedule) -> Watched {
  claim result.has_learned(old watched, schedule.ongoing((old watched).task()))

  task = watched.task()
  if schedule.ongoing(task) is some(news) { watched.learn(news) }

  var later = List<Step>()
  if @stretches.get((task, watched.number())) is some(stretches) {
    stretches.each(stretch => {
      watched.note_era(stretch.era, stretch.steps)
      later.extend(stretch.steps)
    })
  }

  for edit step in later {
    if step.to <= watched.queued_until { step.activity = :queued }
  }

  so_far = schedule.stretch_so_far(task, watched.number())
  watched.note_era(schedule.era, so_far)
  later.append(so_far)
  if not later.is_empty() { watched.run.resume(later) }
  watched
}

// A task's runs, each `told`.
pub fn Watch.runs(self, task: TaskId, schedule: Schedule) -> List<Watched> {
  claim have_learned(result, @of(task), schedule.ongoing(task))

  runs = @tasks.get(task) else return []
  List.filled_by(runs.size(), place => @told(runs.at(place), schedule))
}
