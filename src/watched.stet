// A watched run as it's stored. Its latest news and its stretches are kept apart from it, so revise
// it before it's shown or counted.
import shared_state { Queue }
import ./news { News }
import ./outcome { Resumability, Stretch }
import ./records { RunNumber, TaskId, Tick }
import ./resumed { Bookmark }
import ./revised { Filing, Revised }
import ./run { Account, Step }
import ./schedule { Schedule }

pub type Watched {
  pub readonly until_cutoff: Account,  // the run, with its sequence up to where it was cut off
  pub readonly filing: Filing,
  explained_until: Tick,   // the end of its latest stretch, or else of that sequence
  queued_until: Tick = 0,  // Its stretches up to here turned out to be behind an earlier run.
  resumability: Resumability,
}

pub fn Watched.new(run: Account, filing: Filing) -> Watched {
  is_lost = run.summary.ending is :incomplete(:lost_records)
  Watched {
    until_cutoff: run,
    filing,
    explained_until: run.summary.until,
    resumability: if is_lost { :resumable(0) } else { :never_again },
  }
}

pub fn Watched.task(self) -> TaskId { @until_cutoff.summary.start.actor.task.id }

pub fn Watched.number(self) -> RunNumber { @until_cutoff.summary.start.actor.run }

// Whether a run and its filing are this one's, now known to have lasted to a tick as well.
pub spec fn Watched.goes_on_as(self, run: Account, filing: Filing, heard: Int) -> Bool {
  after = run.summary
  was = @until_cutoff.summary
  after.start == was.start
    and after.ending == was.ending
    and was.until <= after.until <= max(was.until, after.lasted)
    and after.lasted == max(was.lasted, heard)
    and filing == @filing
}

pub fn Watched.apply_news(edit self, news: News) {
  claim (old self).goes_on_as(@until_cutoff, @filing, news.lasted)

  @until_cutoff.note_lasted(news.lasted)

  // An earlier run was still going on after this one was cut off.
  consistent_since = news.behind_since else return
  is_retold = @until_cutoff.summary.ending is :incomplete(:too_long | :backlog)
    or @until_cutoff.summary.start.record >= consistent_since
  if is_retold {
    @until_cutoff.retell_as_queued()
    @queued_until = @explained_until
  }
}

pub fn Watched.note_stretch(edit self, stretch: Stretch) {
  @resumability = stretch.resumability
  if stretch.steps.last() is some(step) { @explained_until = step.to }
}

// Returns none if it's never to be explained again.
pub fn Watched.bookmark(self) -> Bookmark? {
  :resumable(entries_used) = @resumability else return none
  Bookmark { start: @until_cutoff.summary.start, explained_until: @explained_until, entries_used }
}

// Brings it up to date with its news, the stretches that have `ended`, and any that's going on.
pub fn Watched.revise(
  take self,
  news: News,
  ended: read Queue<Frozen<Stretch>>?,
  schedule: Schedule,
) -> Revised {
  claim (old self).goes_on_as(result.run, result.filing, news.lasted)

  @apply_news(news)
  so_far = schedule.stretch_so_far(@task(), @number())
  var revised = Revised { run: take @until_cutoff, filing: @filing }, later = List<Step>()
  if ended is some(stretches) {
    stretches.each(stretch => {
      revised.note_era(stretch.era, stretch.steps)
      later.extend(stretch.steps)
    })
  }

  for edit step in later {
    if step.to <= @queued_until { step.activity = :queued }
  }

  revised.note_era(schedule.timeline.era, so_far)
  later.append(so_far)
  if not later.is_empty() { revised.run.resume(later) }
  revised
}
