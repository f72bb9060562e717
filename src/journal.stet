// A numbered log that keeps only its latest entries. Each reader remembers how far it has got, so
// a slow one costs no memory and holds nobody up.
import shared_state { Queue, Visitor }

pub const max_entries = 1_000

pub type Journal<T: Copy + Owned> {
  capacity: Int,
  entries: Queue<T> = Queue(),
  pub readonly first: Int = 0,  // The number of the oldest entry that's kept.
}

pub fn Journal.new<T: Copy + Owned>(capacity: Int = max_entries) -> Journal<T> {
  Journal<T> { capacity }
}

pub fn Journal.visit(edit self, edit visitor: Visitor) { @entries.visit(edit visitor) }

// The number that the next entry will get.
pub fn Journal.end(self) -> Int { @first + @entries.size() }

pub fn Journal.get(self, number: Int) -> read T? { @entries.get(number - @first) }

pub fn Journal.list(self) -> List<T> {
  var kept = List<T>()
  @entries.each(entry => kept.push(entry))
  kept
}

pub fn Journal.add(edit self, take entry: T) {
  @entries.push_back(entry)
  if @entries.size() > @capacity {
    @entries.pop_front()
    @first += 1
  }
}

test "the oldest entries make way, and the rest keep their numbers" {
  var journal = Journal<Int>.new()
  for number in 0..max_entries + 2 { journal.add(number) }
  expect journal.first == 2 and journal.end() == max_entries + 2
  expect journal.get(1) is none and journal.get(2) == 2 and journal.get(journal.end()) is none
}
