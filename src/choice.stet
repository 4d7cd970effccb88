// Which records are sampled.
import ./priority { Time }
import ./telemetry { Record }

// If no vehicles are named, any will do.
pub data Choice { vehicles: Set<u32> = Set(), from: Time? = none, until: Time? = none }

pub fn Choice.includes(self, record: Record) -> Bool {
  if @from is some(from) and record.time < from { return false }
  if @until is some(until) and record.time >= until { return false }
  @vehicles.is_empty() or @vehicles.has(record.vehicle)
}

// Something that was asked for, and has no chosen record.
pub type Miss = vehicle(u32) | period
