// How far a trace's records have come, where they last broke, and the recent scenes. A break is a
// loss or a contradiction.
import shared_state { Visitor }
import ./history { History }
import ./kernel { Scene }
import ./outcome { Outcome }
import ./records { Event, Record, RecordNumber, Tick }
import ./run { Run, Start }

pub type Timeline {
  pub readonly now: Tick = 0,
  pub readonly era: Int = 0,  // how many times the ticks have gone back
  pub readonly next: RecordNumber = 0,
  pub readonly contradictions: Int = 0,
  pub readonly unbroken_since: RecordNumber = 0,    // the record that followed the last break
  pub readonly consistent_since: RecordNumber = 0,  // the last contradiction
  pub readonly history: History,

  // Each record that came, by its number.
  pub readonly heard: ProofOnly<SpecMap<Int, Record>> = proof_only(SpecMap<Int, Record>()),
}
  claim @unbroken_since <= @next

// Whether its latest record has this event, with no break since.
pub spec fn Timeline.ends_with(self, event: Event) -> Bool {
  @unbroken_since < @next and @heard.get(@next - 1) == Record { tick: @now, event }
}

// Whether a run began as its `ready` said, with no break since.
pub spec fn Timeline.has_announced(self, start: Start) -> Bool {
  @unbroken_since <= start.record < @next
    and @heard.get(start.record) is some(record)
    and record.tick == start.tick
    and record.event == :ready(start.actor, start.deadline)
}

// Whether a run was followed without a break, from its `ready` up to now.
pub spec fn Timeline.has_followed(self, run: Run) -> Bool {
  @has_announced(run.summary.start) and run.summary.until == @now
}

// Whether each run that they end is incomplete, or else was followed all the way to this `finish`.
pub spec fn Timeline.vouches_for(self, outcomes: [Outcome], event: Event) -> Bool {
  every it in outcomes {
    if it is :ended(run) and run.summary.ending is not :incomplete(_) {
      it.completes(event) and @has_followed(run)
    }
  }
}

pub fn Timeline.new(max_history: Size) -> Timeline { Timeline { history: History(max_history) } }

pub fn Timeline.visit_tables(edit self, edit visitor: Visitor) {
  @history.visit_tables(edit visitor)
}

// Passes over lost records, up to one that came. The ticks may have gone back among them.
pub fn Timeline.skip_to(edit self, number: RecordNumber, tick: Tick) {
  @move_to(tick)
  @next = number
  @unbroken_since = number
}

// Notes that the next record contradicts earlier ones.
pub fn Timeline.note_contradiction(edit self) {
  @contradictions += 1
  @unbroken_since = @next
  @consistent_since = @next
}

pub fn Timeline.add(edit self, record: Record) {
  @move_to(record.tick)
  @heard = proof_only(@heard.with_entry(@next, record))
  @next += 1
}

fn Timeline.move_to(edit self, tick: Tick) {
  if tick < @now { @era += 1 }
  @now = tick
}

// Keeps the scene that holds from now until a tick, if that's a later one.
pub fn Timeline.keep_scene(edit self, scene: Scene, until: Tick) {
  if until > @now { @history.push(until, scene) }
}

pub fn Timeline.forget_before(edit self, position: Int) { @history.forget_before(position) }
