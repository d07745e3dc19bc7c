// The recent schedule, which all open runs share. A run is explained from it when it ends, so a
// record costs the same however many runs are open.
import shared_state { Visitor }
import ./activity
import ./fifo { Fifo }
import ./kernel { Scene }
import ./records { Tick }
import ./run { Run }

// The scene held from the end of the span before this one.
data Span { until: Tick, scene: Scene }

pub type History {
  pub readonly max_weight: Size,
  spans: Fifo<Span> = Fifo(),
  start: Int = 0,                // the position of the first span that's still kept
  pub readonly weight: Int = 0,  // one for each span, and one for each wait in it
  pub readonly total: Int = 0,   // the weight of all that it has ever held
}

pub fn History.new(max_weight: Size) -> History { History { max_weight } }

pub fn History.visit_tables(edit self, edit visitor: Visitor) { @spans.visit(edit visitor) }

// The position that the next span will have.
pub fn History.end(self) -> Int { @start + @spans.size() }

pub fn History.is_overfull(self) -> Bool { @weight > @max_weight }

// Whether the spans from a position on take a run from one tick to exactly another.
pub spec fn History.leads(self, position: Int, from: Int, to: Int) -> Bool {
  spans = @spans.items
  @start <= position <= @start + spans.size
    and from <= to
    and (every i in position - @start..spans.size { spans[i].until <= to })
    and (from == to or (position < @start + spans.size and spans[spans.size - 1].until == to))
}

pub fn History.push(edit self, until: Tick, take scene: Scene) {
  @weight += 1 + scene.waits.size
  @total += 1 + scene.waits.size
  @spans.push_back(Span { until, scene })
}

pub fn History.forget_before(edit self, position: Int) {
  claim @start == max(old @start, position)
  claim identical(@spans.items, (old @spans).items[@start - old @start..])

  while @start < position {
    span = @spans.pop_front()
    @weight -= 1 + span.scene.waits.size
    @start += 1
  }
}

// Extends a run through the spans from a position on, apart from those that it has accounted for.
pub fn History.replay(self, from: Int, edit run: Run) {
  claim run.summary.start == old run.summary.start
  claim every to: Int {
    if @leads(from, old run.summary.until, to) { run.summary.until == to }
  }

  for position in from..@end() {
    invariant every to: Int {
      if @leads(from, old run.summary.until, to) { @leads(position, run.summary.until, to) }
    }

    span = @spans.at(position - @start)
    if span.until <= run.summary.until { continue }
    run.extend(span.until, activity.of(span.scene, run.summary.start.actor))
  }
}
