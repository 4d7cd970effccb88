// A fixed-size sample that holds the items with the highest priorities seen so far.
import ./priority { HalfLife, Landmark, Luck }
import ./timestamp { Time }

pub type Capacity = Int where it >= 1

// The landmark moves when a time is past it by more than this many half-lives for each entry. A
// move visits every entry, so the more there are, the rarer it has to be.
const lead_per_entry = 1024

pub data Candidate<T> { time: Time, luck: Luck, item: T }
type Entry<T> { priority: Int, candidate: Candidate<T> }

pub type Sample<T> {
  pub readonly capacity: Capacity,
  pub readonly half_life: HalfLife,
  landmark: Landmark,
  held: Heap<Entry<T>>,  // The lowest priority comes first, as the next to be replaced.
  pub readonly offered: ProofOnly<List<Candidate<T>>>,
  dropped: ProofOnly<List<Candidate<T>>>,
  rescaled: ProofOnly<Int>,  // How many times a stored priority has been changed by a move.
}
  // The sample is never over its size, and drops nothing while it has room.
  claim @held.size == min(@capacity, @offered.size)

  // Each candidate is either held or dropped, and none is made up or held twice.
  claim is_permutation(candidates(@held.items()) + @dropped, @offered)

  // Nothing that was dropped outranks anything that's held. The landmark plays no part in this.
  claim every gone in @dropped {
    every entry in @held.items() { rank(gone, @half_life) <= rank(entry.candidate, @half_life) }
  }

  // A stored priority is the one that its candidate would get if it were offered now.
  claim every entry in @held.items() {
    entry.priority == rank(entry.candidate, @half_life) - @landmark * priority.one
  }
  claim is_heap(@held.items(), is_lower)

  // All the moves together change one priority for each 1,024 half-lives at most. So their cost has
  // a limit that doesn't depend on the sample's size, or on how many records there are.
  claim @rescaled * 1024 <= @landmark and @rescaled < 250_000_000

spec fn rank<T>(candidate: Candidate<T>, half_life: HalfLife) -> Int {
  priority.since_1970(candidate.time, candidate.luck, half_life)
}

spec fn candidates<T>(entries: [Entry<T>]) -> [Candidate<T>] {
  entries.map(entry => entry.candidate)
}

spec fn outranks_any<T>(candidate: Candidate<T>, entries: [Entry<T>], half_life: HalfLife) -> Bool {
  any entry in entries {
    rank(entry.candidate, half_life) < rank(candidate, half_life)
  }
}

fn is_lower<T>(a: Entry<T>, b: Entry<T>) -> Bool { a.priority < b.priority }

fn max_lead(entries: Size) -> i128 { i128(max(entries, 1)) * lead_per_entry }

pub fn Sample.new<T>(capacity: Capacity, half_life: HalfLife) -> Sample<T> {
  claim result.capacity == capacity and result.half_life == half_life and result.offered.size == 0

  Sample {
    capacity,
    half_life,
    landmark: 0,
    held: Heap(),
    offered: proof_only([]),
    dropped: proof_only([]),
    rescaled: proof_only(0),
  }
}

pub fn Sample.offer<T>(edit self, take candidate: Candidate<T>) {
  claim identical(@offered, old @offered + [old candidate])
  claim @capacity == old @capacity and @half_life == old @half_life

  // A full sample changes only for a candidate that outranks one that's held, so in a tie the one
  // that's held stays.
  claim if (old @held).size == @capacity
      and not outranks_any(old candidate, (old @held).items(), @half_life) {
    is_permutation(candidates(@held.items()), candidates((old @held).items()))
  }

  // Every priority fits in 64 bits, however far the landmark moves.
  claim never panics

  // The landmark keeps up with the times, and only moves forward.
  claim @landmark
    >= max(old @landmark, (old candidate.time) / @half_life - 1024 * max((old @held).size, 1))

  reached = priority.landmark_at(candidate.time, @half_life)
  if reached - @landmark > max_lead(@held.size) { @move_landmark(reached) }

  entry = Entry {
    priority: priority.of(candidate.time, candidate.luck, @half_life, @landmark),
    candidate,
  }

  spec before = @held.items()
  spec added = entry
  proof heap_root_is_minimum(before, is_lower)
  if @held.size < @capacity {
    prove @dropped.size == 0
    @held.push(entry, is_lower)
    proof pushing_loses_none(before, @held.items(), @dropped, @offered, added)
  } else if @held.peek() is some(lowest) and is_lower(lowest, entry) {
    replaced = @held.replace_first(entry, is_lower)
    proof replacing_loses_none(before, @held.items(), @dropped, @offered, added)
    @dropped = proof_only(@dropped + [replaced.candidate])
  } else {
    @dropped = proof_only(@dropped + [entry.candidate])
  }

  @offered = proof_only(@offered + [added.candidate])
}

fn Sample.move_landmark<T>(edit self, to: Landmark) {
  proved require to - @landmark >= lead_per_entry * @held.size

  // The same candidates are held, and each priority is lower by the same integer.
  claim is_permutation(candidates(@held.items()), candidates((old @held).items()))
  claim every entry in @held.items() {
    any was in (old @held).items() {
      identical(entry.candidate, was.candidate)
        and entry.priority == was.priority - (to - old @landmark) * priority.one
    }
  }

  claim @rescaled == old @rescaled + (old @held).size
  claim identical(self, Sample { ..old self, landmark: to, held: @held, rescaled: @rescaled })

  shift = (to - @landmark) * priority.one
  var entries = replace(edit @held, Heap()).into_list()
  for edit entry in entries { entry.priority -= shift }
  prove identical(candidates(entries), candidates((old @held).items()))
  @held = Heap.of(entries, is_lower)
  @landmark = to
  @rescaled = proof_only(@rescaled + @held.size)
}

pub fn Sample.is_empty<T>(self) -> Bool {
  claim result == (@offered.size == 0)

  @held.is_empty()
}

// Returns what the sample holds, in no particular order.
pub fn Sample.items<T: Copy>(self) -> List<T> {
  claim identical(result, candidates(@held.items()).map(candidate => candidate.item))
  claim every item in result {
    any candidate in @offered { identical(candidate.item, item) }
  }

  @held.unordered().map(entry => entry.candidate.item)
}

proof fn pushing_loses_none<T>(
  before: [Entry<T>],
  after: [Entry<T>],
  dropped: [Candidate<T>],
  offered: [Candidate<T>],
  added: Entry<T>,
) {
  require is_permutation(candidates(before) + dropped, offered)
  require is_permutation(after, before + [added])
  claim is_permutation(candidates(after) + dropped, offered + [added.candidate])
}

proof fn replacing_loses_none<T>(
  before: [Entry<T>],
  after: [Entry<T>],
  dropped: [Candidate<T>],
  offered: [Candidate<T>],
  added: Entry<T>,
) {
  require before.size > 0, is_permutation(candidates(before) + dropped, offered)
  require is_permutation(after, before.with_item_at(0, added))
  claim is_permutation(
    candidates(after) + (dropped + [before[0].candidate]),
    offered + [added.candidate],
  )

  spec expected = candidates(before).with_item_at(0, added.candidate)
  prove is_permutation(candidates(after), expected)
}
