// Keeps the incomplete runs that may still be going on, since later records can show that they
// missed their deadlines, or were only queued.
import shared_state { Queue, Table, Visitor }
import ./journal { Journal }
import ./records { Actor, TaskId }
import ./run { Account }
import ./outcome { Lasted }

const max_watched = 1000  // for each task

// A run, and the places that the journals gave it when it was cut off.
pub data Watched { run: Account, incomplete_place: Int, miss_place: Int? }

fn Watched.learn(edit self, news: Lasted) {
  number = @run.summary.start.actor.run
  if not (news.first <= number <= news.last) { return }
  @run.note_lasted(news.tick)

  // An earlier run was still going on after this one was cut off.
  if news.first < number and @run.summary.ending is :incomplete(:too_long | :backlog) {
    @run.retell_as_queued()
  }
}

pub fn Watched.update_incomplete(self, edit incomplete: Journal) {
  incomplete.replace(@incomplete_place, @run)
}

pub fn Watched.update_misses(self, edit misses: Journal) {
  if @miss_place is some(place) {
    misses.replace(place, @run)
  } else if @run.summary.has_missed_deadline() {
    misses.add(:run(@run))
  }
}

// Each task's runs are in order, oldest first.
pub type Watch { tasks: Table<TaskId, Queue<Watched>> = Table() }

pub fn Watch.new() -> Watch { Watch {} }

pub fn Watch.visit_tables(edit self, edit visitor: Visitor) {
  @tasks.visit_with_rows(edit visitor, Queue.visit)
}

// Returns the task's oldest run if that has to make room, after telling it what's `ongoing`.
pub fn Watch.add(edit self, take watched: Watched, ongoing: Lasted?) -> Watched? {
  edit runs = @tasks.get_or_insert(watched.run.summary.start.actor.task.id, Queue())
  runs.push_back(watched)
  if runs.size() <= max_watched { return none }
  up_to_date(try runs.pop_front(), ongoing)
}

pub fn Watch.learn(edit self, news: Lasted) {
  edit runs = @tasks.get_to_edit(news.task) else return
  for place in 0..runs.size() {
    edit watched = runs.get_to_edit(place) else panic("the place is in the queue")
    if watched.run.summary.start.actor.run > news.last { break }
    watched.learn(news)
  }
}

// Removes a run that has finished, and its task's earlier runs, which finished before it.
pub fn Watch.release(edit self, finished: Actor) -> List<Watched> {
  edit runs = @tasks.get_to_edit(finished.task.id) else return []
  var released = List<Watched>()
  while runs.first() is some(oldest) and oldest.run.summary.start.actor.run <= finished.run {
    released.push(runs.pop_front() else panic("the queue has a first run"))
  }

  if runs.is_empty() { @tasks.remove(finished.task.id) }
  released
}

// Removes the runs of the task that has most. Removing every task's could cost too much at once.
pub fn Watch.shed(edit self) -> List<Watched> {
  task = @tasks.keys().max_by(task => @tasks.at(task).size()) else return []
  runs = @runs(task, ongoing: none)
  @tasks.remove(task)
  runs
}

// A task's runs, as they would be if they were told what's `ongoing`.
pub fn Watch.runs(self, task: TaskId, ongoing: Lasted?) -> List<Watched> {
  runs = @tasks.get(task) else return []
  var all = List<Watched>()
  runs.each(watched => all.push(up_to_date(watched, ongoing)))
  all
}

fn up_to_date(take watched: Watched, ongoing: Lasted?) -> Watched {
  if ongoing is some(news) { watched.learn(news) }
  watched
}
