// The recent schedule, which all open runs share. A run is explained from it when it ends, so a
// record costs the same however many runs are open.
import shared_state { Queue, Visitor }
import ./activity
import ./kernel { Scene }
import ./records { Tick }
import ./run { Run }

// The scene held from the end of the span before this one.
data Span { until: Tick, scene: Scene }

pub type History {
  spans: Queue<Span> = Queue(),
  start: Int = 0,                // the position of the first span that's still kept
  pub readonly weight: Int = 0,  // one for each span, and one for each wait in it
}

pub fn History.new() -> History { History {} }

pub fn History.visit_tables(edit self, edit visitor: Visitor) { @spans.visit(edit visitor) }

// The position that the next span will have.
pub fn History.end(self) -> Int { @start + @spans.size() }

pub fn History.push(edit self, until: Tick, take scene: Scene) {
  @weight += 1 + scene.waits.size
  @spans.push_back(Span { until, scene })
}

pub fn History.forget_before(edit self, position: Int) {
  while @start < position {
    span = @spans.pop_front() else panic("the position is past the end")
    @weight -= 1 + span.scene.waits.size
    @start += 1
  }
}

// Extends a run through the spans from a position on, apart from those that it has accounted for.
pub fn History.replay(self, from: Int, edit run: Run) {
  claim run.summary.start == old run.summary.start

  for position in from..@end() {
    span = @spans.get(position - @start) else panic("an open run's spans are kept")
    if span.until <= run.summary.until { continue }
    run.extend(span.until, activity.of(span.scene, run.summary.start.actor))
  }
}
