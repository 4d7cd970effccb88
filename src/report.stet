// What the command prints. Whatever comes from a log is escaped, so that it can't break a line or
// control the terminal.
import ./choice { Miss }
import ./sourced_record { Sourced }
import ./telemetry { Damage, Fault, Header, Problem, Unread }
import ./timestamp { Time, time_text }

pub fn record_line(sourced: Sourced) -> Text {
  record = sourced.record
  when = time_text(record.time)
  "{when}\t{record.vehicle}\t{place(sourced.file, record.offset)}\t{escaped(record.payload)}\n"
}

pub fn problem_message(file: [u8], problem: Problem) -> Text {
  "{place(file, problem.offset)}: {fault_message(problem.fault)}"
}

pub fn unread_message(entry: Unread) -> Text {
  reason = if entry.is_subfolder { "it's a subfolder" } else { "its name doesn't end in .tlog" }
  "{escaped(entry.name)}: not read, since {reason}"
}

pub fn miss_message(miss: Miss) -> Text {
  match miss {
    :vehicle(number) => "no records chosen for vehicle {number}"
    :period => "no records chosen"
  }
}

fn place(file: [u8], offset: Size) -> Text { "{escaped(file)}:{offset}" }

fn fault_message(fault: Fault) -> Text {
  match fault {
    :replaced => "the file was replaced or cut short after the run began"
    :skipped(1, _, damage) => "skipped a frame that {damage_message(damage)}"
    :skipped(frames, _, first) =>
      "skipped {frames} damaged frames, starting with one that {damage_message(first)}"
    :cut_length => "the file ends in the middle of a frame's length"
    :overrun(length, bytes_left) => "a frame of length {length} runs past the {bytes_left.with_noun("byte", "bytes")} left in the file"
    :not_file => "not a regular file"
    :shrank => "the file got shorter while it was being read"
    :unreadable(reason) => "can't read the file: {reason}"
  }
}

fn damage_message(damage: Damage) -> Text {
  match damage {
    :too_short => "is too short to hold a record"
    :bad_time(header) => "is dated after the year 9999 {header_text(header)}"
    :backward(header) => "goes back in time {header_text(header)}"
    :jumps_ahead(header) => "jumps ahead in time {header_text(header)}"
  }
}

// A time after the year 9999 has no date, so it's given as its number.
fn header_text(header: Header) -> Text {
  when = if Time.of(header.time) is some(at) { time_text(at) } else { "{header.time} ms" }
  "({when}, vehicle {header.vehicle})"
}

fn escaped(bytes: [u8]) -> Text {
  var text = ""
  for byte in bytes {
    match byte {
      '\\' => text.add("\\\\")
      ' '..='~' => text.push(byte)
      else => text.add("\\x{byte.hex(2)}")
    }
  }

  text
}
