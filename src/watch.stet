// Keeps the incomplete runs that may still be going on, since later records can show what they did
// after a loss, that they missed their deadlines, or that they were only queued.
import shared_state { Queue, Table, Visitor }
import ./fifo { Fifo }
import ./journal { Journal, id_of }
import ./news { News, tick_for }
import ./outcome { Lasted, Stretch }
import ./records { RunNumber, TaskId, Tick }
import ./run { Account, Rewind, Step }
import ./schedule { Schedule }

// A run, and the places that the journals gave it when it was cut off.
pub data Watched {
  run: Account,  // It has the stretches that were explained after losses only once it's `revised`.
  incomplete_place: Int,
  miss_place: Int?,
  explained_until: Tick,       // the end of its latest stretch, or else of its run's sequence
  queued_until: Tick = 0,      // Its stretches up to here turned out to be behind an earlier run.
  entries: Size?,              // the history that they've taken, or none if it can have no more
  rewinds: List<Rewind> = [],  // Like the stretches, these are there only once it's `revised`.
}

pub fn Watched.task(self) -> TaskId { @run.summary.start.actor.task.id }

pub fn Watched.number(self) -> RunNumber { @run.summary.start.actor.run }

// Whether this is the same run as `before`, now known to have lasted to a tick as well.
pub spec fn Watched.has_learned(self, before: Watched, heard: Int) -> Bool {
  after = @run.summary
  was = before.run.summary
  after.start == was.start
    and after.ending == was.ending
    and was.until <= after.until <= max(was.until, after.lasted)
    and after.lasted == max(was.lasted, heard)
    and @incomplete_place == before.incomplete_place
    and @miss_place == before.miss_place
}

fn Watched.learn(edit self, news: News) {
  claim @has_learned(old self, news.lasted)

  @run.note_lasted(news.lasted)

  // An earlier run was still going on after this one was cut off.
  consistent_since = news.behind_since else return
  is_retold = @run.summary.ending is :incomplete(:too_long | :backlog)
    or @run.summary.start.record >= consistent_since
  if is_retold {
    @run.retell_as_queued()
    @queued_until = @explained_until
  }
}

// Notes the era of its next stretch.
fn Watched.note_era(edit self, era: Int, stretch: [Step]) {
  first = stretch.first() else return
  if era > (@rewinds.last()?.era else @run.summary.start.era) {
    @rewinds.push(Rewind { from: first.from, era })
  }
}

// Whether its places in the journals are its own. If it has none among the misses, it's not there.
pub spec fn Watched.is_filed(self, misses: Journal, incomplete: Journal) -> Bool {
  incomplete.has_at(@incomplete_place, id_of(@run)) and @is_filed_in(misses)
}

pub spec fn Watched.is_filed_in(self, misses: Journal) -> Bool {
  if @miss_place is some(place) {
    misses.has_at(place, id_of(@run)) and @run.summary.is_miss()
  } else {
    not misses.listed.has(id_of(@run))
  }
}

// Whether it has turned out to be a miss since it was cut off.
pub spec fn Watched.is_new_miss(self) -> Bool { @miss_place is none and @run.summary.is_miss() }

pub fn Watched.update_incomplete(self, edit incomplete: Journal) {
  proved require incomplete.has_at(@incomplete_place, id_of(@run))

  incomplete.replace(@incomplete_place, @run)
}

pub fn Watched.update_misses(self, edit misses: Journal) {
  proved require @is_filed_in(misses) and misses.has_no_repeats() and misses.has_only_misses()
  claim misses.listed
    == if @is_new_miss() { old misses.listed + [id_of(@run)] } else { old misses.listed }
  claim misses.has_no_repeats() and misses.has_only_misses()

  if @miss_place is some(place) {
    misses.replace(place, @run)
  } else if @run.summary.has_missed_deadline() {
    misses.add(:run(@run))
  }
}

pub type Watch {
  tasks: Table<TaskId, Fifo<Watched>> = Table(),

  // Of those runs, in the same places. A change copies a task's list once, however much it hears.
  news: Table<TaskId, List<News>> = Table(),

  // These are kept apart from their runs, or each loss would copy all of a long run's sequence.
  stretches: Table<(TaskId, RunNumber), Queue<Frozen<Stretch>>> = Table(),
}
  // Each task's runs are incomplete, and in order, oldest first.
  claim every task: TaskId {
    runs = runs_of(@tasks, task)
    (every it in runs {
      it.task() == task and it.run.summary.ending is :incomplete(_)
    }) and every i in 0..runs.size, j in i + 1..runs.size { runs[i].number() < runs[j].number() }
  }

  claim every task: TaskId {
    runs = runs_of(@tasks, task)
    all = news_in(@news, task)
    all.size == runs.size and every i in 0..runs.size { all[i].number == runs[i].number() }
  }

spec fn runs_of(tasks: Table<TaskId, Fifo<Watched>>, task: TaskId) -> [Watched] {
  if tasks.get(task) is some(runs) { runs.items } else { [] }
}

spec fn news_in(lists: Table<TaskId, List<News>>, task: TaskId) -> [News] {
  if lists.get(task) is some(all) { all } else { [] }
}

pub spec fn Watch.of(self, task: TaskId) -> [Watched] { runs_of(@tasks, task) }

spec fn Watch.news_of(self, task: TaskId) -> [News] { news_in(@news, task) }

// The latest tick that a run is known to have lasted to, with its news and anything more that's
// heard.
spec fn Watch.lasted(self, task: TaskId, place: Int, heard: Lasted?) -> Int {
  watched = @of(task)[place]
  latest = max(@news_of(task)[place].lasted, tick_for(heard, watched.number()))
  max(watched.run.summary.lasted, latest)
}

// Whether it's one of the watched runs, brought up to date.
spec fn Watch.is_revision(
  self,
  revised: Watched,
  task: TaskId,
  place: Int,
  ongoing: Lasted?,
) -> Bool {
  revised.has_learned(@of(task)[place], @lasted(task, place, ongoing))
}

// How many of a task's first `count` runs are known to have passed their deadlines.
pub spec fn Watch.miss_count(self, task: TaskId, count: Int, ongoing: Lasted?) -> Int {
  range_list(0, count).count(place => @is_miss(task, place, ongoing))
}

spec fn Watch.is_miss(self, task: TaskId, place: Int, ongoing: Lasted?) -> Bool {
  watched = @of(task).get(place) else return false
  summary = watched.run.summary
  summary.is_miss() or @lasted(task, place, ongoing) > summary.start.tick + summary.start.deadline
}

spec fn Watch.differs_only_in(self, before: Watch, changed: TaskId) -> Bool {
  every task: TaskId {
    task == changed
      or (identical(@of(task), before.of(task)) and @news_of(task) == before.news_of(task))
  }
}

pub fn Watch.new() -> Watch {
  claim every task: TaskId { result.of(task).size == 0 }

  Watch {}
}

pub fn Watch.visit_tables(edit self, edit visitor: Visitor) {
  claim every task: TaskId { identical(@of(task), (old self).of(task)) }
  claim every task: TaskId { @news_of(task) == (old self).news_of(task) }

  @tasks.visit_with_rows(edit visitor, Fifo.visit)
  @news.visit(edit visitor)
  @stretches.visit_with_rows(edit visitor, Queue.visit)
}

pub fn Watch.size(self, task: TaskId) -> Size {
  claim result == @of(task).size

  @tasks.get(task)?.size() else 0
}

pub fn Watch.oldest_run(self, task: TaskId) -> RunNumber? {
  if @size(task) > 0 { @tasks.at(task).at(0).number() } else { none }
}

pub fn Watch.busiest_task(self) -> TaskId? { @tasks.keys().max_by(task => @size(task)) }

pub fn Watch.add(edit self, take watched: Watched) {
  proved require watched.run.summary.ending is :incomplete(_)
  proved require every earlier in @of(watched.task()) { earlier.number() < watched.number() }
  spec added = old watched
  claim identical(@of(added.task()), (old self).of(added.task()) + [added])
  claim @news_of(added.task())
    == (old self).news_of(added.task()) + [News { number: added.number() }]
  claim @differs_only_in(old self, added.task())

  @news.get_or_insert(watched.task(), []).push(News { number: watched.number() })
  @tasks.get_or_insert(watched.task(), Fifo()).push_back(watched)
}

// Returns the last word on it.
pub fn Watch.remove_oldest(edit self, task: TaskId, schedule: Schedule) -> Watched {
  claim (old self).of(task).size > 0
  claim (old self).is_revision(result, task, 0, schedule.ongoing(task))
  claim identical(@of(task), (old self).of(task)[1..]) and @differs_only_in(old self, task)
  claim @news_of(task) == (old self).news_of(task)[1..]

  oldest = @revised(task, 0, schedule)
  _ = @tasks.at_to_edit(task).pop_front()
  _ = @news.at_to_edit(task).remove(0)
  @stretches.remove((task, oldest.number()))
  if @tasks.at(task).size() == 0 {
    @tasks.remove(task)
    @news.remove(task)
  }

  oldest
}

pub fn Watch.learn(edit self, heard: Lasted) {
  claim identical(@of(heard.task), (old self).of(heard.task))
  claim every place in 0..@of(heard.task).size {
    @lasted(heard.task, place, none) == (old self).lasted(heard.task, place, heard)
  }

  claim @differs_only_in(old self, heard.task)

  edit all = @news.get_to_edit(heard.task) else return
  for edit it in all {
    it.add(heard)
    if it.number >= heard.last { break }
  }
}

// Keeps what a run did after a loss, unless it's no longer watched.
pub fn Watch.add_stretch(edit self, take stretch: Stretch) {
  spec changed = (old stretch).actor.task.id
  claim @of(changed).size == (old self).of(changed).size
  claim every place, watched in @of(changed) {
    before = (old self).of(changed)[place]
    watched.has_learned(before, watched.run.summary.lasted)
      and @lasted(changed, place, none) == (old self).lasted(changed, place, none)
  }

  claim @differs_only_in(old self, changed)

  actor = stretch.actor
  place = @place_of(actor.task.id, actor.run) else return

  // The news so far is no reason to retell this stretch, so it's taken in first.
  earlier = replace(edit @news.at_to_edit(actor.task.id)[place], News { number: actor.run })
  @tasks.at_to_edit(actor.task.id).update(place, watched => {
    watched.learn(earlier)
    watched.entries = stretch.entries
    if stretch.steps.last() is some(step) { watched.explained_until = step.to }
  })

  if stretch.steps.is_empty() { return }
  @stretches.get_or_insert((actor.task.id, actor.run), Queue()).push_back(Frozen.of(stretch))
}

fn Watch.place_of(self, task: TaskId, number: RunNumber) -> Int? {
  all = try @news.get(task)
  place = all.partition_point(it => it.number < number)
  if all.get(place)?.number == number { place } else { none }
}

// A run without its news or its stretches.
pub fn Watch.find(self, task: TaskId, number: RunNumber) -> Watched? {
  place = try @place_of(task, number)
  @tasks.at(task).at(place)
}

pub fn Watch.find_revised(self, task: TaskId, number: RunNumber, schedule: Schedule) -> Watched? {
  @revised(task, try @place_of(task, number), schedule)
}

// A run with all that's known of it now, and all its stretches in its sequence.
fn Watch.revised(self, task: TaskId, place: Int, schedule: Schedule) -> Watched {
  claim 0 <= place < @of(task).size and @is_revision(result, task, place, schedule.ongoing(task))

  var watched = copy @tasks.at(task).at(place), latest = copy @news.at(task)[place]
  if schedule.ongoing(task) is some(heard) { latest.add(heard) }
  watched.learn(latest)

  var later = List<Step>()
  if @stretches.get((task, watched.number())) is some(stretches) {
    stretches.each(stretch => {
      watched.note_era(stretch.era, stretch.steps)
      later.extend(stretch.steps)
    })
  }

  for edit step in later {
    if step.to <= watched.queued_until { step.activity = :queued }
  }

  so_far = schedule.stretch_so_far(task, watched.number())
  watched.note_era(schedule.timeline.era, so_far)
  later.append(so_far)
  if not later.is_empty() { watched.run.resume(later) }
  watched
}

// A task's runs, each `revised`.
pub fn Watch.runs(self, task: TaskId, schedule: Schedule) -> List<Watched> {
  claim result.size == @of(task).size
  claim every place, watched in result {
    @is_revision(watched, task, place, schedule.ongoing(task))
  }

  List.filled_by(@size(task), place => @revised(task, place, schedule))
}
