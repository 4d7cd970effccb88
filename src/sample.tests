import random

const second = 1000

// Offers each (time, luck) in turn, with its position as the item.
fn sample_of(capacity: Capacity, half_life: HalfLife, offers: [(Time, Luck)]) -> Sample<Int> {
  var sample = Sample.new<Int>(capacity, half_life)
  for at, (time, luck) in offers { sample.offer(Candidate { time, luck, item: at }) }
  sample
}

fn kept(capacity: Capacity, offers: [(Time, Luck)]) -> List<Int> {
  sample_of(capacity, second, offers).items().sorted()
}

expect kept(2, []) == []
expect kept(5, [(9000, 0), (0, 0)]) == [0, 1]

test "with equal luck, the newest are kept, whatever order they come in" {
  expect kept(2, [(3000, 0), (1000, 0), (4000, 0), (2000, 0)]) == [0, 2]
}

test "enough luck makes up for age" {
  expect kept(1, [(0, 3 * priority.one + 1), (3000, 0)]) == [0]
  expect kept(1, [(0, 3 * priority.one - 1), (3000, 0)]) == [1]
}

test "in a tie, the one that's held stays" { expect kept(1, [(5, 0), (5, 0)]) == [0] }

test "the landmark moves only when a time is too far past it" {
  expect sample_of(1, second, [(1_024_999, 0)]).landmark == 0
  expect sample_of(1, second, [(1_025_000, 0)]).landmark == 1025
  expect sample_of(1, second, [(1_025_000, 0), (0, 0), (2_049_999, 0)]).landmark == 1025
}

test "a time may be further past the landmark when more entries are held" {
  expect sample_of(9, second, [(0, 0), (0, 0), (2_048_999, 0)]).landmark == 0
  expect sample_of(9, second, [(0, 0), (0, 0), (2_049_000, 0)]).landmark == 2049
}

test "a move subtracts the same integer from every priority" {
  var sample = sample_of(3, second, [(500, 1), (2000, 2), (7250, 3)])
  before = sample.held.unordered().map(entry => entry.priority - 4000 * priority.one)
  sample.move_landmark(4000)
  expect sample.held.unordered().map(entry => entry.priority) == before
}

test "the smallest difference in priority survives the longest move" {
  expect kept(2, [(0, 1), (timestamp.max_time, 0), (0, 2), (0, 0)]) == [1, 2]
}

// The logarithm of the priority, worked out in one piece and with no landmark.
fn plain_priority(time: Time, luck: Luck, half_life: HalfLife) -> i128 {
  i128(time) * 16_777_216 / half_life + luck
}

fn expect_highest_are_kept(capacity: Capacity, half_life: HalfLife, offers: [(Time, Luck)]) {
  priorities = offers.map(((time, luck)) => plain_priority(time, luck, half_life))
  items = sample_of(capacity, half_life, offers).items()
  expect Set.of(items).size == items.size
  expect items.map(at => priorities[at]).sorted() == priorities.sorted().last_items(capacity)
}

type SmallCapacity = Int where 1 <= it <= 8

test "any offers leave the highest priorities" (
  capacity: SmallCapacity,
  half_life: HalfLife,
  offers: List<(Time, Luck)>,
) {
  expect_highest_are_kept(capacity, half_life, offers)
}

// Generated times are mostly so far apart that luck plays no part. These are close together.
test "close contests come out the same across many moves" (capacity: SmallCapacity, seed: u32) {
  var rng = random.new(seed), offers = List<(Time, Luck)>()
  offers.grow_by(capacity, (0, 0))
  for _ in 0..5 {
    next_move = sample_of(capacity, second, offers).landmark + 1024 * capacity + 1
    for at in next_move - 10..next_move + 10 {
      offers.push((at * second + rng.below(5000), priority.luck(rng.next())))
      expect_highest_are_kept(capacity, second, offers)
    }

    expect sample_of(capacity, second, offers).landmark >= next_move
  }
}

test "a record that's one half-life newer is drawn twice as often" {
  var rng = random.new(1), wins = [0; 3]
  for _ in 0..70_000 {
    var offers = List<(Time, Luck)>()
    for time in [1_024_000, 1_025_000, 1_026_000] { offers.push((time, priority.luck(rng.next()))) }
    wins[kept(1, offers)[0]] += 1
  }

  // The standard deviations are from 93 to 131.
  for at, expected in [10_000, 20_000, 40_000] { expect (wins[at] - expected).abs() < 400 }
}
