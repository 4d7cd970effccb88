// Which records are sampled.
import ./telemetry { Record }
import ./timestamp { Time, max_time }

// If no vehicles are named, any will do.
pub data Choice { vehicles: Set<u32> = Set(), from: Time? = none, until: Time? = none }

pub spec fn is_chosen(record: Record, choice: Choice) -> Bool {
  (choice.vehicles.size == 0 or choice.vehicles.has(record.vehicle))
    and (choice.from else 0) <= record.time < (choice.until else max_time + 1)
}

pub fn Choice.includes(self, record: Record) -> Bool {
  claim result == is_chosen(record, self)

  if @from is some(from) and record.time < from { return false }
  if @until is some(until) and record.time >= until { return false }
  @vehicles.is_empty() or @vehicles.has(record.vehicle)
}

// Something that was asked for, and has no chosen record.
pub type Miss = vehicle(u32) | period
