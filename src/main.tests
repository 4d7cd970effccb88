// These tests run main with the real C reader. testdata/make.py shows what's in each log.
import system { FakeEnv, FakeLog, FakeStdout }

with Env = FakeEnv.new(), Log = FakeLog.new(), Stdout, Console = FakeStdout.new()

test "a sample with room for everything prints it all, oldest first" {
  Env.arguments = ["testdata/clean"]
  expect main() == 0 and Log.lines == []
  expect Stdout.out.lines() == [
    "1970-01-01T00:00:01.000Z\t1\ta.tlog:0\tstart",
    "1970-01-01T00:00:02.000Z\t4294967295\tc.tlog:0\t\\x00\\xff\\x1b\\\\\\x0a",
    "1970-01-01T00:00:03.000Z\t1\ta.tlog:19\t",
    "1970-01-01T00:00:03.000Z\t1\ta.tlog:33\tstop",
    "9999-12-31T23:59:59.999Z\t2\tc.tlog:19\tlast",
  ]
}

test "a backup of a log is named but not read, and the run still succeeds" {
  Env.arguments = ["testdata/with_backup", each("--size=20", "--vehicle=1")]
  expect main() == 0 and Stdout.out == "1970-01-01T00:00:01.000Z\t1\ta.tlog:0\t\n"
  expect Log.lines
    == ["telemetry-sample: a.tlog.bak: not read, since its name doesn't end in .tlog"]
}

test "damage is reported, and the rest is still sampled" {
  Env.arguments = ["testdata/damaged"]
  expect main() == 1 and Stdout.out.lines().size == 4
  expect Log.lines == [
    "telemetry-sample: a.tlog:14: a frame of length 19 runs past the 18 bytes left in the file",
    "telemetry-sample: b.tlog:14: the file ends in the middle of a frame's length",
    "telemetry-sample: c.tlog:0: skipped a frame that is dated after the year 9999 (253402300800000 ms, vehicle 3)",
    "telemetry-sample: c.tlog:28: skipped 3 damaged frames, starting with one that is too short to hold a record",
  ]
}

test "a flipped bit in a log's first time costs only that frame" {
  Env.arguments = ["testdata/fleet", "--size", "1000"]
  expect main() == 0
  sound = Stdout.out.lines().filter(line => line.contains("van-17.tlog"))
  expect sound.size == 180

  Stdout.out.clear()
  Env.arguments = ["testdata/flipped", "--size", "1000"]
  expect main() == 1
  expect Log.lines == [
    "telemetry-sample: van-17.tlog:0: skipped a frame that jumps ahead in time (2096-06-06T21:26:57.958Z, vehicle 17)",
  ]
  expect Stdout.out.lines() == sound[1..]
}

test "a record that's far newer than the rest is always drawn" (seed: u64) {
  Env.arguments = ["testdata/clean", "--size", "1", "--seed", "{seed}"]
  expect main() == 0 and Stdout.out == "9999-12-31T23:59:59.999Z\t2\tc.tlog:19\tlast\n"
}

test "a folder with no logs is refused" {
  Env.arguments = ["testdata/no_logs"]
  expect main() == 2 and Stdout.out == ""
  expect Log.lines == ["telemetry-sample: testdata/no_logs: The folder has no .tlog files"]
}

test "an option that's out of range is refused" {
  option = each("--size=0", "--half-life=999ms", "--half-life=3650d1ms", "--seed=-1")
  Env.arguments = ["testdata/clean", option]
  expect main() == 2 and Stdout.out == ""
}

test "the options' limits are accepted" {
  option = each("--size=9223372036854775807", "--half-life=1s", "--half-life=3650d", "--seed=0")
  Env.arguments = ["testdata/clean", option]
  expect main() == 0 and Stdout.out.lines().size == 5
}

test "a bad vehicle number is refused by name, before any log is read" {
  number = each("-1", "4294967296", "", "van-17", "17,42", "1.5", "+17", "-0", "+0", "-00")
  Env.arguments = ["testdata/damaged", "--vehicle", "017", "--vehicle={number}", "--vehicle=1"]
  expect main() == 2 and Stdout.out == ""
  expect Log.lines.size == 1 and Log.lines[0].starts_with("telemetry-sample: --vehicle ")
}

test "the highest vehicle number can be chosen, with or without leading zeros" {
  Env.arguments = ["testdata/clean", "--vehicle", each("4294967295", "004294967295")]
  expect main() == 0 and Log.lines == []
  expect Stdout.out.lines().map(line => line.split('\t').get(2)) == ["c.tlog:0"]
}

test "a bad time is refused by name, before any log is read" {
  option = each("--from", "--until")
  Env.arguments = [
    "testdata/damaged",
    option,
    each("2022-02-29", "2022-02-16T00:00:60Z", "today", ""),
  ]
  expect main() == 2 and Stdout.out == ""
  expect Log.lines.size == 1 and Log.lines[0].starts_with("telemetry-sample: {option} ")
}

test "--from has to be before --until" {
  until = each("2022-02-16T00:00Z", "2022-02-15T23:59:59.999Z")
  Env.arguments = ["testdata/damaged", "--from", "2022-02-16", "--until", until]
  expect main() == 2 and Stdout.out == ""
  expect Log.lines == ["telemetry-sample: --from has to be before --until (see --help)"]
}

table Option | flag: Str     | values: [Str; 2] {
  from       | "--from"      | ["2026-10-01", "2026-10-02T09:50Z"]
  until      | "--until"     | ["2026-12-01", "2026-12-08"]
  size       | "--size"      | ["1", "2"]
  half_life  | "--half-life" | ["1h", "7d"]
  seed       | "--seed"      | ["1", "2"]
  vehicle    | "--vehicle"   | ["17", "42"]
}

data Use { option: Option, is_second_value: Bool, is_joined: Bool }

test "--from and --until can't be repeated, however they're written, and the rest can" (
  given: [Use?; 5],
) {
  Env.arguments = ["testdata/fleet"]
  for slot in given {
    use = slot else continue
    value = use.option.values[if use.is_second_value { 1 } else { 0 }]
    Env.arguments.append(
      if use.is_joined { ["{use.option.flag}={value}"] } else { ["{use.option.flag}", "{value}"] }
    )
  }

  repeated =
    [Option.from, Option.until].filter(option => given.count(use => use?.option == option) > 1)
  if repeated.first() is some(option) {
    expect main() == 2 and Stdout.out == ""
    expect Log.lines == ["telemetry-sample: {option.flag} was given twice (see --help)"]
  } else {
    expect main() == 0 and Stdout.out != "" and Log.lines == []
  }
}

test "the last time that a log can hold can be chosen" {
  Env.arguments = ["testdata/clean", "--from", "9999-12-31T23:59:59.999Z"]
  expect main() == 0 and Stdout.out == "9999-12-31T23:59:59.999Z\t2\tc.tlog:19\tlast\n"
}

fn fleet_rows(seed: u64, options: Str) -> List<Text> {
  Stdout.out.clear()
  Env.arguments = "testdata/fleet --seed {seed} {options}".words().map(word => "{word}")
  expect main() == 0
  Stdout.out.lines().map(line => line.utf8_lossy())
}

test "a vehicle's rows under --per-vehicle are those that naming it alone gives" (seed: u64) {
  alone = [17, 42].flat_map(vehicle => fleet_rows(seed, "--vehicle {vehicle}"))
  expect alone.size == 40 and fleet_rows(seed, "--per-vehicle") == alone
}

test "narrowing the choice loses no row that's still chosen" (seed: u64) {
  narrow = fleet_rows(seed, "--vehicle 42 --from 2026-12-01 --until 2026-12-25")
  expect narrow.size == 20
  for row in fleet_rows(seed, "") {
    if row.contains("\t42\t") and "2026-12-01" <= row < "2026-12-25" { expect narrow.has(row) }
  }
}

test "vehicles with no chosen record are named once each, in order, after the damage reports" {
  Env.arguments = ["testdata/damaged", "--from=1970-01-01T00:00:02Z"]
  for vehicle in [100, 9, 2, 100, 1] { Env.arguments.push("--vehicle={vehicle}") }
  expect main() == 1 and Stdout.out == "1970-01-01T00:00:03.000Z\t2\tb.tlog:0\t\n"
  expect Log.lines[4..]
    == [1, 9, 100].map(vehicle => "telemetry-sample: no records chosen for vehicle {vehicle}")
}

test "a vehicle whose chosen records weren't drawn isn't said to have none" {
  Env.arguments = ["testdata/clean", "--vehicle=1", "--vehicle=2", "--size=1"]
  expect main() == 0 and Log.lines == []
  expect Stdout.out == "9999-12-31T23:59:59.999Z\t2\tc.tlog:19\tlast\n"
}
