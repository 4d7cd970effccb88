// telemetry-sample [OPTIONS] FOLDER
import cli
import grants
import io
import random
import system
import ./command_line
import ./priority
import ./report
import ./sample_set { Plan, SampleSet }
import ./sourced_record { Sourced }
import ./telemetry

data Drawn { records: List<Sourced>, had_problems: Bool }

// Offers every chosen record in the folder to a sample, and reports each problem as it's found.
// Then it says which of the choices matched nothing.
fn draw(folder: grants.Readable, plan: Plan, seed: u64) -> Drawn {
  var kept = SampleSet.new(plan), rng = random.new(seed), had_problems = false
  telemetry.each_batch(folder, telemetry.max_batch_size, note_unread, batch => {
    for record in batch.records {
      // Every record draws its luck, chosen or not, so that the choice changes no priority.
      luck = priority.luck(rng.next())
      kept.add(Sourced { file: batch.file, record }, luck)
    }

    for problem in batch.problems {
      had_problems = true
      complain(report.problem_message(batch.file, problem))
    }
  })

  for miss in kept.misses() { complain(report.miss_message(miss)) }
  Drawn { records: kept.rows(), had_problems }
}

fn note_unread(entry: telemetry.Unread) { complain(report.unread_message(entry)) }

fn complain(message: Str) {
  Log.line("telemetry-sample: {system.unquoted_line(message)}")
}

// Returns the exit code.
fn print_rows(drawn: Drawn) -> u8 {
  io.with_stdout(add => for record in drawn.records { add(report.record_line(record)) }) catch e {
    complain("the output is incomplete: {e.text()}")
    return 3
  }

  if drawn.had_problems { 1 } else { 0 }
}

fn main() -> u8 {
  claim never uses Clock  // A time in the future is trusted.

  options = command_line.read() catch e { return cli.report(e) }
  seed = options.seed else Random.bytes(8).load_le64(0)
  folder = grants.readable(options.folder.path())
  drawn = draw(folder, options.plan(), seed) catch e {
    complain("{options.folder.text()}: {e.message}")
    return 2
  }

  print_rows(drawn)
}
