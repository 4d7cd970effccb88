// Which records are sampled.
import ./telemetry { Record }

// If no vehicles are named, any will do.
pub data Choice { vehicles: Set<u32> = Set() }

pub fn Choice.includes(self, record: Record) -> Bool {
  @vehicles.is_empty() or @vehicles.has(record.vehicle)
}
