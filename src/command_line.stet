// Reads and checks the command line, and turns it into the plan for a run.
import cli
import ./choice { Choice }
import ./priority { max_half_life, min_half_life }
import ./sample { Capacity }
import ./sample_set { Plan }
import ./vehicle_option { VehicleOption }
import ./when { When }

type HalfLifeOption = Duration
  where Duration.from_ms(min_half_life) <= it <= Duration.from_ms(max_half_life),
    "has to be from 1s to 3650d"

// Prints a random sample of the records in a folder of .tlog files, favoring recent ones.
// WHEN is in UTC: 2026-11-18, 2026-11-18T09:50Z, 2026-11-18T09:50:38Z or 2026-11-18T09:50:38.523Z.
pub data Options {
  folder: cli.File,
  size: Capacity = 20,               // keep this many records
  half_life: HalfLifeOption = 168h,  // a record this much older is half as likely to be drawn
  seed: u64?,                        // draw the same sample each time
  vehicles: List<VehicleOption>,     // choose this vehicle's records
  from: When?,                       // choose records at or after this time
  until: When?,                      // choose records before this time
  per_vehicle: Bool,                 // keep a sample of that size for each vehicle
}

Options is cli.Cli {
  folder as "FOLDER",
  size as "-n --size N",
  half_life as "--half-life TIME",
  seed as "--seed N",
  vehicles as "--vehicle N",
  from as "--from WHEN",
  until as "--until WHEN"
}

// Fails with a cli.Error if the command line is refused.
pub fn read() -> Options {
  options = cli.read<Options>("telemetry-sample")

  // std/cli can't do this for us. Its `reject_repeats` would also refuse a second --size, and
  // making these two Lists would have --help say that they can be repeated.
  if count_uses("--from") > 1 { fail invalid("--from was given twice") }
  if count_uses("--until") > 1 { fail invalid("--until was given twice") }

  if options.from is some(from) and options.until is some(until) and from.time >= until.time {
    fail invalid("--from has to be before --until")
  }

  options
}

// Counts both `--from WHEN` and `--from=WHEN`. An argument that matches can't be another option's
// value, because std/cli has already refused any separate value that looks like an option.
fn count_uses(option: Str) -> Int {
  var count = 0
  for argument in Env.args() {
    if argument == "--" { break }  // What follows is the folder, whatever it looks like.
    (name, _) = argument.cut('=')
    if name == option { count += 1 }
  }

  count
}

fn invalid(message: LogLine) -> cli.Error { cli.invalid("telemetry-sample", message) }

pub fn Options.plan(self) -> Plan {
  choice = Choice {
    vehicles: Set.of(@vehicles.map(vehicle => vehicle.number)),
    from: @from?.time,
    until: @until?.time,
  }

  Plan { choice, is_per_vehicle: @per_vehicle, size: @size, half_life: @half_life.ms() }
}
