// telemetry-sample [OPTIONS] FOLDER
import cli
import grants
import io
import random
import system
import ./choice { Choice }
import ./priority
import ./report
import ./sample { Capacity }
import ./sample_set { Plan, SampleSet }
import ./sourced_record { Sourced }
import ./telemetry
import ./when { When }

type HalfLifeOption = Duration where 1s <= it <= 87_600h, "has to be from 1s to 3650d"

// std/cli would take a plain u32 with a sign.
data VehicleOption { number: u32 }

VehicleOption is Shown {
  fn text(self) -> Text { "{@number}" }
}

VehicleOption is FromText {
  misfit = "has to be a number from 0 to 4294967295, in digits only"

  fn read(text: Str) -> VehicleOption? { VehicleOption { number: try u32.of(try text.to_u64()) } }
}

// Prints a random sample of the records in a folder of .tlog files, favoring recent ones.
// WHEN is in UTC: 2026-11-18, 2026-11-18T09:50Z, 2026-11-18T09:50:38Z or 2026-11-18T09:50:38.523Z.
data Options {
  folder: cli.File,
  size: Capacity = 20,               // keep this many records
  half_life: HalfLifeOption = 168h,  // a record this much older is half as likely to be drawn
  seed: u64?,                        // draw the same sample each time
  vehicles: List<VehicleOption>,     // choose this vehicle's records
  from: When?,                       // choose records at or after this time
  until: When?,                      // choose records before this time
  per_vehicle: Bool,                 // keep a sample of that size for each vehicle
}

Options is cli.Cli {
  folder as "FOLDER",
  size as "-n --size N",
  half_life as "--half-life TIME",
  seed as "--seed N",
  vehicles as "--vehicle N",
  from as "--from WHEN",
  until as "--until WHEN"
}

data Drawn { records: List<Sourced>, had_problems: Bool }

// Offers every chosen record in the folder to a sample, and reports each problem as it's found.
// Then it says which of the choices matched nothing.
fn draw(folder: grants.Readable, plan: Plan, seed: u64) -> Drawn {
  var kept = SampleSet.new(plan), rng = random.new(seed), had_problems = false
  telemetry.each_batch(folder, telemetry.max_batch_size, note_unread, batch => {
    for record in batch.records {
      // Every record draws its luck, chosen or not, so that the choice changes no priority.
      luck = priority.luck(rng.next())
      kept.add(Sourced { file: batch.file, record }, luck)
    }

    for problem in batch.problems {
      had_problems = true
      complain(report.problem_message(batch.file, problem))
    }
  })

  for miss in kept.misses() { complain(report.miss_message(miss)) }
  Drawn { records: kept.rows(), had_problems }
}

fn note_unread(entry: telemetry.Unread) { complain(report.unread_message(entry)) }

fn complain(message: Str) {
  Log.line("telemetry-sample: {system.unquoted_line(message)}")
}

// std/cli can only refuse the repeats of every option, and its help says that a List can be
// repeated. It takes no value that looks like an option, so before `--` each match is a use of this
// one.
fn is_repeated(option: Str) -> Bool {
  var count = 0
  for argument in Env.args() {
    if argument == "--" { break }
    (name, _) = argument.cut('=')
    if name == option { count += 1 }
  }

  count > 1
}

fn refuse(message: LogLine) -> u8 { cli.report(cli.invalid("telemetry-sample", message)) }

fn main() -> u8 {
  claim never uses Clock  // A time in the future is trusted.

  options = cli.read<Options>("telemetry-sample") catch e { return cli.report(e) }
  if is_repeated("--from") { return refuse("--from was given twice") }
  if is_repeated("--until") { return refuse("--until was given twice") }

  choice = Choice {
    vehicles: Set.of(options.vehicles.map(vehicle => vehicle.number)),
    from: options.from?.time,
    until: options.until?.time,
  }

  if choice.from is some(from) and choice.until is some(until) and from >= until {
    return refuse("--from has to be before --until")
  }

  plan = Plan {
    choice,
    is_per_vehicle: options.per_vehicle,
    size: options.size,
    half_life: options.half_life.ms(),
  }

  seed = options.seed else Random.bytes(8).load_le64(0)
  folder = grants.readable(options.folder.path())
  drawn = draw(folder, plan, seed) catch e {
    complain("{options.folder.text()}: {e.message}")
    return 2
  }

  io.with_stdout(add => for record in drawn.records { add(report.record_line(record)) }) catch e {
    complain("the output is incomplete: {e.text()}")
    return 3
  }

  if drawn.had_problems { 1 } else { 0 }
}
