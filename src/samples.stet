// A run's samples: one for each vehicle, or else one for all of them.
import ./choice { Choice, Miss }
import ./priority { HalfLife, Luck }
import ./report { Sourced }
import ./sample { Candidate, Capacity, Sample }

pub data Plan { choice: Choice, is_per_vehicle: Bool, size: Capacity, half_life: HalfLife }

// The number of the sample that a vehicle's records belong to.
fn Plan.sample_number(self, vehicle: u32) -> u32 {
  if @is_per_vehicle { vehicle } else { 0 }
}

pub type Samples {
  plan: Plan,
  by_number: Map<u32, Sample<Sourced>>,  // A sample is made when its first record comes.
  unseen: Set<u32>,                      // The named vehicles that have had no chosen record.
}

pub fn Samples.new(take plan: Plan) -> Samples {
  Samples { unseen: plan.choice.vehicles, plan, by_number: Map() }
}

// Offers a record to the sample that it belongs to, if it's chosen.
pub fn Samples.add(edit self, take sourced: Sourced, luck: Luck) {
  if not @plan.choice.includes(sourced.record) { return }

  @unseen.swap_remove(sourced.record.vehicle)
  number = @plan.sample_number(sourced.record.vehicle)
  edit kept =
    @by_number.get_or_insert_by(number, () => Sample.new<Sourced>(@plan.size, @plan.half_life))
  kept.offer(Candidate { time: sourced.record.time, luck, item: sourced })
}

// Returns what the samples hold, in order of vehicle number, and each oldest first.
pub fn Samples.rows(self) -> List<Sourced> {
  @by_number.keys().sorted().flat_map(number => report.oldest_first(@by_number[number].items()))
}

pub fn Samples.misses(self) -> List<Miss> {
  choice = @plan.choice
  if not choice.vehicles.is_empty() {
    return @unseen.keys().sorted().map(number => Miss.vehicle(number))
  }

  has_period = choice.from is not none or choice.until is not none
  if has_period and @by_number.is_empty() { [:period] } else { [] }
}
