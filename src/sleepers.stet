// The tasks that are asleep, and in which runs. Every span of the history has a copy, and most of a
// bench's tasks may be asleep in each. So copies share all but the pages that have changed.
import ./records { RunNumber, TaskId }

const page_size = 16
const page_count = 256 / page_size

type Page = [RunNumber?; page_size]
type Pages = [Frozen<Page>?; page_count]

pub type Sleepers { pages: Frozen<Pages>? = none }

pub fn Sleepers.new() -> Sleepers {
  claim every task: TaskId { result.get(task) is none }

  Sleepers {}
}

pub fn Sleepers.get(self, task: TaskId) -> RunNumber? {
  pages = try @pages
  page = try pages.value[task / page_size]
  page.value[task % page_size]
}

// `run` is none if the task is awake.
pub fn Sleepers.set(edit self, task: TaskId, run: RunNumber?) {
  claim every other: TaskId {
    @get(other) == if other == task { run } else { (old self).get(other) }
  }

  if @get(task) == run { return }
  var pages: Pages = @pages?.value else [none; page_count]
  var page: Page = pages[task / page_size]?.value else [none; page_size]
  page[task % page_size] = run
  pages[task / page_size] = Frozen.of(page)
  @pages = Frozen.of(pages)
}
