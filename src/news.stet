// What has been heard of a watched run, and isn't in its account yet.
//
// Every loss or contradiction brings news of a task's whole backlog. Revising a thousand accounts
// each time would cost far more than the records between do, so it's gathered here in a few words.
import ./outcome { Lasted }
import ./records { RecordNumber, RunNumber, Tick }

pub data News {
  number: RunNumber,
  lasted: Tick = 0,

  // If an earlier run was heard to go on too, the last contradiction before that was first heard.
  behind_since: RecordNumber? = none,
}

// The tick that a run is heard to have lasted to, or 0 if nothing is heard of it.
pub spec fn tick_for(heard: Lasted?, number: RunNumber) -> Int {
  if heard is some(it) and it.first <= number <= it.last { it.tick } else { 0 }
}

pub fn News.add(edit self, heard: Lasted) {
  claim @number == old @number and @lasted == max(old @lasted, tick_for(heard, @number))

  if not (heard.first <= @number <= heard.last) { return }
  @lasted = max(@lasted, heard.tick)
  if heard.first < @number and @behind_since is none { @behind_since = heard.consistent_since }
}
