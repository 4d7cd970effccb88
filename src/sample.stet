// A fixed-size sample that holds the items with the highest priorities seen so far.
import ./priority { HalfLife, Landmark, Luck, Time }

pub type Capacity = Int where it >= 1

// The landmark moves when a time is more than this many half-lives past it. A move visits every
// entry, so it should be rare.
const max_lead = 1024

pub data Candidate<T> { time: Time, luck: Luck, item: T }
type Entry<T> { priority: Int, candidate: Candidate<T> }

pub type Sample<T> {
  capacity: Capacity,
  half_life: HalfLife,
  landmark: Landmark,
  held: Heap<Entry<T>>,  // The lowest priority comes first, as the next to be replaced.
}

fn is_lower<T>(a: Entry<T>, b: Entry<T>) -> Bool { a.priority < b.priority }

pub fn Sample.new<T>(capacity: Capacity, half_life: HalfLife) -> Sample<T> {
  Sample { capacity, half_life, landmark: 0, held: Heap() }
}

// If a candidate ties with the lowest priority in a full sample, the one that's already held stays.
pub fn Sample.offer<T>(edit self, take candidate: Candidate<T>) {
  reached = priority.landmark_at(candidate.time, @half_life)
  if reached - @landmark > max_lead { @move_landmark(reached) }

  rank = priority.of(candidate.time, candidate.luck, @half_life, @landmark)
  entry = Entry { priority: rank, candidate }
  if @held.size < @capacity {
    @held.push(entry, is_lower)
  } else if @held.peek() is some(lowest) and is_lower(lowest, entry) {
    _ = @held.replace_first(entry, is_lower)
  }
}

fn Sample.move_landmark<T>(edit self, to: Landmark) {
  shift = (to - @landmark) * priority.one
  var entries = replace(edit @held, Heap()).into_list()
  for edit entry in entries { entry.priority -= shift }
  @held = Heap.of(entries, is_lower)
  @landmark = to
}

// Returns what the sample holds, in no particular order.
pub fn Sample.items<T: Copy>(self) -> List<T> {
  @held.unordered().map(entry => entry.candidate.item)
}
