// A run's samples: one for each vehicle, or else one for all of them.
import ./choice { Choice, Miss }
import ./priority { HalfLife, Luck }
import ./report { Sourced }
import ./sample { Candidate, Capacity, Sample }

pub data Plan { choice: Choice, is_per_vehicle: Bool, size: Capacity, half_life: HalfLife }

pub type Samples {
  plan: Plan,
  combined: Sample<Sourced>,  // The one sample, which is empty if each vehicle has its own.
  by_vehicle: Map<u32, Sample<Sourced>>,
  unseen: Set<u32>,  // The named vehicles that have had no chosen record.
}

fn Plan.empty_sample(self) -> Sample<Sourced> { Sample.new<Sourced>(@size, @half_life) }

pub fn Samples.new(take plan: Plan) -> Samples {
  Samples { combined: plan.empty_sample(), by_vehicle: Map(), unseen: plan.choice.vehicles, plan }
}

// Offers a record to the sample that it belongs to, if it's chosen.
pub fn Samples.add(edit self, take sourced: Sourced, luck: Luck) {
  if not @plan.choice.includes(sourced.record) { return }

  vehicle = sourced.record.vehicle
  if not @unseen.is_empty() { @unseen.swap_remove(vehicle) }

  candidate = Candidate { time: sourced.record.time, luck, item: sourced }
  if @plan.is_per_vehicle {
    @by_vehicle.get_or_insert_by(vehicle, () => @plan.empty_sample()).offer(candidate)
  } else {
    @combined.offer(candidate)
  }
}

// Returns what the samples hold, in order of vehicle number, and each oldest first.
pub fn Samples.rows(self) -> List<Sourced> {
  if not @plan.is_per_vehicle { return report.oldest_first(@combined.items()) }
  @by_vehicle.keys().sorted().flat_map(vehicle => report.oldest_first(@by_vehicle[vehicle].items()))
}

pub fn Samples.misses(self) -> List<Miss> {
  choice = @plan.choice
  if not choice.vehicles.is_empty() {
    return @unseen.keys().sorted().map(number => Miss.vehicle(number))
  }

  has_period = choice.from is not none or choice.until is not none
  if has_period and @combined.is_empty() and @by_vehicle.is_empty() { [:period] } else { [] }
}
