// Keeps the incomplete runs that may still be going on, since later records can show what they did
// after a loss, that they missed their deadlines, or that they were only queued.
import shared_state { Queue, Table, Visitor }
import ./fifo { Fifo }
import ./news { News, tick_for }
import ./outcome { Lasted, Stretch }
import ./records { RunNumber, TaskId }
import ./resumed { Bookmark }
import ./revised { Revised }
import ./schedule { Schedule }
import ./watched { Watched }

pub type Watch {
  tasks: Table<TaskId, Fifo<Watched>> = Table(),

  // Of those runs, in the same places. A change copies a task's list once, however much it hears.
  news: Table<TaskId, List<News>> = Table(),

  // These are kept apart from their runs, or each loss would copy all of a long run's sequence.
  stretches: Table<(TaskId, RunNumber), Queue<Frozen<Stretch>>> = Table(),
}
  // Each task's runs are incomplete, and in order, oldest first.
  claim every task: TaskId {
    runs = runs_of(@tasks, task)
    (every it in runs {
      it.task() == task and it.until_cutoff.summary.ending is :incomplete(_)
    }) and every i in 0..runs.size, j in i + 1..runs.size { runs[i].number() < runs[j].number() }
  }

  claim every task: TaskId {
    runs = runs_of(@tasks, task)
    all = news_in(@news, task)
    all.size == runs.size and every i in 0..runs.size { all[i].number == runs[i].number() }
  }

spec fn runs_of(tasks: Table<TaskId, Fifo<Watched>>, task: TaskId) -> [Watched] {
  if tasks.get(task) is some(runs) { runs.items } else { [] }
}

spec fn news_in(lists: Table<TaskId, List<News>>, task: TaskId) -> [News] {
  if lists.get(task) is some(all) { all } else { [] }
}

pub spec fn Watch.of(self, task: TaskId) -> [Watched] { runs_of(@tasks, task) }

spec fn Watch.news_of(self, task: TaskId) -> [News] { news_in(@news, task) }

// The latest tick that a run is known to have lasted to, with its news and anything more that's
// heard.
spec fn Watch.lasted(self, task: TaskId, place: Int, heard: Lasted?) -> Int {
  watched = @of(task)[place]
  latest = max(@news_of(task)[place].lasted, tick_for(heard, watched.number()))
  max(watched.until_cutoff.summary.lasted, latest)
}

// Whether it's one of the watched runs, brought up to date.
spec fn Watch.is_revision(
  self,
  revised: Revised,
  task: TaskId,
  place: Int,
  ongoing: Lasted?,
) -> Bool {
  @of(task)[place].goes_on_as(revised.run, revised.filing, @lasted(task, place, ongoing))
}

// How many of a task's first `count` runs are known to have passed their deadlines.
pub spec fn Watch.miss_count(self, task: TaskId, count: Int, ongoing: Lasted?) -> Int {
  range_list(0, count).count(place => @is_miss(task, place, ongoing))
}

spec fn Watch.is_miss(self, task: TaskId, place: Int, ongoing: Lasted?) -> Bool {
  watched = @of(task).get(place) else return false
  summary = watched.until_cutoff.summary
  summary.is_miss() or @lasted(task, place, ongoing) > summary.start.tick + summary.start.deadline
}

spec fn Watch.differs_only_in(self, before: Watch, changed: TaskId) -> Bool {
  every task: TaskId {
    task == changed
      or (identical(@of(task), before.of(task)) and @news_of(task) == before.news_of(task))
  }
}

pub fn Watch.new() -> Watch {
  claim every task: TaskId { result.of(task).size == 0 }

  Watch {}
}

pub fn Watch.visit_tables(edit self, edit visitor: Visitor) {
  claim every task: TaskId { identical(@of(task), (old self).of(task)) }
  claim every task: TaskId { @news_of(task) == (old self).news_of(task) }

  @tasks.visit_with_rows(edit visitor, Fifo.visit)
  @news.visit(edit visitor)
  @stretches.visit_with_rows(edit visitor, Queue.visit)
}

pub fn Watch.size(self, task: TaskId) -> Size {
  claim result == @of(task).size

  @tasks.get(task)?.size() else 0
}

pub fn Watch.oldest_run(self, task: TaskId) -> RunNumber? {
  if @size(task) > 0 { @tasks.at(task).at(0).number() } else { none }
}

pub fn Watch.busiest_task(self) -> TaskId? { @tasks.keys().max_by(task => @size(task)) }

pub fn Watch.add(edit self, take watched: Watched) {
  proved require watched.until_cutoff.summary.ending is :incomplete(_)
  proved require every earlier in @of(watched.task()) { earlier.number() < watched.number() }
  spec added = old watched
  claim identical(@of(added.task()), (old self).of(added.task()) + [added])
  claim @news_of(added.task())
    == (old self).news_of(added.task()) + [News { number: added.number() }]
  claim @differs_only_in(old self, added.task())

  @news.get_or_insert(watched.task(), []).push(News { number: watched.number() })
  @tasks.get_or_insert(watched.task(), Fifo()).push_back(watched)
}

// Returns the last word on it.
pub fn Watch.remove_oldest(edit self, task: TaskId, schedule: Schedule) -> Revised {
  claim (old self).of(task).size > 0
  claim (old self).is_revision(result, task, 0, schedule.ongoing(task))
  claim identical(@of(task), (old self).of(task)[1..]) and @differs_only_in(old self, task)
  claim @news_of(task) == (old self).news_of(task)[1..]

  oldest = @revised(task, 0, schedule)
  _ = @tasks.at_to_edit(task).pop_front()
  _ = @news.at_to_edit(task).remove(0)
  @stretches.remove((task, oldest.run.summary.start.actor.run))
  if @tasks.at(task).size() == 0 {
    @tasks.remove(task)
    @news.remove(task)
  }

  oldest
}

pub fn Watch.gather_news(edit self, heard: Lasted) {
  claim identical(@of(heard.task), (old self).of(heard.task))
  claim every place in 0..@of(heard.task).size {
    @lasted(heard.task, place, none) == (old self).lasted(heard.task, place, heard)
  }

  claim @differs_only_in(old self, heard.task)

  edit all = @news.get_to_edit(heard.task) else return
  for edit it in all {
    it.add(heard)
    if it.number >= heard.last { break }
  }
}

// Keeps what a run did after a loss, unless it's no longer watched.
pub fn Watch.add_stretch(edit self, take stretch: Stretch) {
  spec changed = (old stretch).actor.task.id
  claim @of(changed).size == (old self).of(changed).size
  claim every place, watched in @of(changed) {
    before = (old self).of(changed)[place]
    before.goes_on_as(watched.until_cutoff, watched.filing, watched.until_cutoff.summary.lasted)
      and @lasted(changed, place, none) == (old self).lasted(changed, place, none)
  }

  claim @differs_only_in(old self, changed)

  actor = stretch.actor
  place = @place_of(actor.task.id, actor.run) else return

  // The news so far is no reason to retell this stretch, so it's taken in first.
  earlier = replace(edit @news.at_to_edit(actor.task.id)[place], News { number: actor.run })
  @tasks.at_to_edit(actor.task.id).update(place, watched => {
    watched.apply_news(earlier)
    watched.note_stretch(stretch)
  })

  if stretch.steps.is_empty() { return }
  @stretches.get_or_insert((actor.task.id, actor.run), Queue()).push_back(Frozen.of(stretch))
}

fn Watch.place_of(self, task: TaskId, number: RunNumber) -> Int? {
  all = try @news.get(task)
  place = all.partition_point(it => it.number < number)
  if all.get(place)?.number == number { place } else { none }
}

// Returns none unless the run is watched, and may be explained again.
pub fn Watch.bookmark(self, task: TaskId, number: RunNumber) -> Bookmark? {
  place = try @place_of(task, number)
  @tasks.at(task).at(place).bookmark()
}

pub fn Watch.find_revised(self, task: TaskId, number: RunNumber, schedule: Schedule) -> Revised? {
  @revised(task, try @place_of(task, number), schedule)
}

pub fn Watch.all_revised(self, task: TaskId, schedule: Schedule) -> List<Revised> {
  claim result.size == @of(task).size
  claim every place, revised in result {
    @is_revision(revised, task, place, schedule.ongoing(task))
  }

  List.filled_by(@size(task), place => @revised(task, place, schedule))
}

fn Watch.revised(self, task: TaskId, place: Int, schedule: Schedule) -> Revised {
  claim 0 <= place < @of(task).size and @is_revision(result, task, place, schedule.ongoing(task))

  watched = copy @tasks.at(task).at(place)
  var latest = copy @news.at(task)[place]
  if schedule.ongoing(task) is some(heard) { latest.add(heard) }
  ended = @stretches.get((task, watched.number()))
  watched.revise(latest, ended, schedule)
}
