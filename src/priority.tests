const hour = 3_600_000

test "a priority counts the half-lives since the landmark" {
  expect of(10 * hour, luck: 0, half_life: hour, landmark: 10) == 0
  expect of(13 * hour, luck: 0, half_life: hour, landmark: 10) == 3 * one
  expect of(10 * hour + hour / 4, luck: 7, half_life: hour, landmark: 10) == one / 4 + 7
  expect of(8 * hour + hour / 2, luck: 0, half_life: hour, landmark: 10) == -3 * one / 2
}

test "the most distant times fit at the limits of the half-life" {
  expect of(max_time, max_luck, min_half_life, 0) / one == 253_402_300_799 + 54
  expect of(0, min_luck, min_half_life, max_landmark) / one == -253_402_300_799 - 6
  expect of(max_half_life - 1, 0, max_half_life, 0) == one - 1
}

test "luck is in range for the lowest and the highest bits" {
  expect luck(0) * 10 / one == -51  // -log2(53 ln 2) is -5.199.
  expect 53 * one - 1 <= luck(u64.max_value()) <= 53 * one
}

test "higher bits are never less lucky" (a: u64, b: u64) {
  expect luck(min(a, b)) <= luck(max(a, b))
}
