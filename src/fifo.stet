// A shared_state Queue that claims can read as a list. The list exists only in proofs.
import shared_state { Queue, Visitor }

pub type Fifo<T: Copy + Owned> {
  queue: Queue<T> = Queue(),
  pub readonly items: ProofOnly<List<T>> = proof_only([]),
}
  claim @queue.size() == @items.size
  claim every place: Int { agree_at(@queue, @items, place) }

spec fn agree_at<T: Copy + Owned>(queue: Queue<T>, items: [T], place: Int) -> Bool {
  not (Int.min_value() <= place <= Int.max_value()) or identical(queue.get(place), items.get(place))
}

pub fn Fifo.new<T: Copy + Owned>() -> Fifo<T> {
  claim result.items.size == 0

  Fifo<T> {}
}

pub fn Fifo.visit(edit self, edit visitor: Visitor) {
  claim identical(@items, old @items)

  @queue.visit(edit visitor)
}

pub fn Fifo.size(self) -> Size {
  claim result == @items.size

  @queue.size()
}

pub fn Fifo.at(self, place: Int) -> read T {
  require 0 <= place < @size()
  claim identical(result, @items[place])

  @queue.get(place) else panic("the place is in the queue")
}

pub fn Fifo.each(self, visit: fn(T)) { @queue.each(visit) }

pub inline fn Fifo.update<T: Copy + Owned, R: Owned>(
  edit self,
  place: Int,
  change: fn(edit T) -> R,
) -> R {
  require 0 <= place < @size()

  prove agree_at(@queue, @items, place)
  edit item = @queue.get_to_edit(place) else panic("the place is in the queue")
  answer = change(edit item)
  @items = proof_only(@items[..place] + [item] + @items[place + 1..])
  answer
}

pub fn Fifo.push_back(edit self, take item: T) {
  claim identical(@items, old @items + [old item])

  prove agree_at(@queue, @items, @items.size)
  @items = proof_only(@items + [item])
  @queue.push_back(item)
}

pub fn Fifo.pop_front(edit self) -> T {
  require @size() > 0
  claim identical(result, (old @items)[0]) and identical(@items, (old @items)[1..])

  spec before = @queue
  first = @queue.pop_front() else panic("the queue isn't empty")

  // Each place takes what the next one had, and a Queue's places wrap around at the top.
  prove every place: Int { agree_at(@queue, @items[1..], place) } by {
    prove agree_at(before, @items, place + 1)
    prove agree_at(before, @items, Int.min_value())
  }

  @items = proof_only(@items[1..])
  first
}
