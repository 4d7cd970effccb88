// A run's samples: one for each vehicle, or else one for all of them.
import ./choice { Choice, Miss, is_chosen }
import ./priority { HalfLife, Luck }
import ./sample { Candidate, Capacity, Sample }
import ./sourced_record { Sourced, oldest_first }

pub data Plan { choice: Choice, is_per_vehicle: Bool, size: Capacity, half_life: HalfLife }

pub type SampleSet {
  plan: Plan,
  combined: Sample<Sourced>,  // The one sample, which is empty if each vehicle has its own.
  by_vehicle: Map<u32, Sample<Sourced>>,
  unseen: Set<u32>,  // The named vehicles that have had no chosen record.
  added: ProofOnly<List<Candidate<Sourced>>>,
}
  // A sample is offered just the chosen records that belong to it, once each, and with the luck
  // that they came with. Its own claims say that it holds the highest of those.
  claim is_sample_of(
    @combined,
    if @plan.is_per_vehicle { [] } else { chosen(@added, @plan) },
    @plan,
  )
  claim every vehicle, kept in @by_vehicle {
    is_sample_of(kept, from_vehicle(chosen(@added, @plan), vehicle), @plan)
  }

  claim every vehicle: u32 {
    @by_vehicle.has(vehicle) == (@plan.is_per_vehicle and has_chosen(vehicle, @added, @plan))
  }

  claim every vehicle: u32 {
    @unseen.has(vehicle)
      == (@plan.choice.vehicles.has(vehicle) and not has_chosen(vehicle, @added, @plan))
  }

spec fn chosen(added: [Candidate<Sourced>], plan: Plan) -> [Candidate<Sourced>] {
  added.filter(it => is_chosen(it.item.record, plan.choice))
}

spec fn from_vehicle(candidates: [Candidate<Sourced>], vehicle: u32) -> [Candidate<Sourced>] {
  candidates.filter(it => it.item.record.vehicle == vehicle)
}

spec fn has_chosen(vehicle: u32, added: [Candidate<Sourced>], plan: Plan) -> Bool {
  from_vehicle(chosen(added, plan), vehicle).size > 0
}

spec fn is_sample_of(kept: Sample<Sourced>, offered: [Candidate<Sourced>], plan: Plan) -> Bool {
  identical(kept.offered, offered)
    and kept.capacity == plan.size
    and kept.half_life == plan.half_life
}

fn Plan.empty_sample(self) -> Sample<Sourced> { Sample.new<Sourced>(@size, @half_life) }

pub fn SampleSet.new(take plan: Plan) -> SampleSet {
  claim identical(result.plan, old plan) and result.added.size == 0

  SampleSet {
    combined: plan.empty_sample(),
    by_vehicle: Map(),
    unseen: plan.choice.vehicles,
    added: proof_only([]),
    plan,
  }
}

// Offers a record to the sample that it belongs to, if it's chosen.
pub fn SampleSet.add(edit self, take sourced: Sourced, luck: Luck) {
  claim identical(@plan, old @plan)
  claim identical(
    @added,
    old @added + [Candidate { time: (old sourced).record.time, luck, item: old sourced }],
  )

  // No vehicle's record can push out another's.
  claim every other, kept in old @by_vehicle {
    other == (old sourced).record.vehicle or identical(@by_vehicle.get(other), some(kept))
  }

  candidate = Candidate { time: sourced.record.time, luck, item: sourced }
  @added = proof_only(@added + [candidate])
  if not @plan.choice.includes(candidate.item.record) { return }

  vehicle = candidate.item.record.vehicle
  if not @unseen.is_empty() { @unseen.swap_remove(vehicle) }

  if @plan.is_per_vehicle {
    @by_vehicle.get_or_insert_by(vehicle, () => @plan.empty_sample()).offer(candidate)
  } else {
    @combined.offer(candidate)
  }
}

// Returns what the samples hold, in order of vehicle number, and each oldest first.
pub fn SampleSet.rows(self) -> List<Sourced> {
  // Nothing is printed that wasn't read, or wasn't asked for.
  claim every row in result {
    is_chosen(row.record, @plan.choice)
      and any candidate in @added { identical(candidate.item, row) }
  }

  if not @plan.is_per_vehicle { return rows_of(@combined) }
  @by_vehicle.keys().sorted().flat_map(vehicle => rows_of(@by_vehicle[vehicle]))
}

fn rows_of(kept: Sample<Sourced>) -> List<Sourced> {
  claim every row in result {
    any candidate in kept.offered { identical(candidate.item, row) }
  }

  oldest_first(kept.items())
}

pub fn SampleSet.misses(self) -> List<Miss> {
  claim every vehicle: u32 {
    result.has(:vehicle(vehicle))
      == (@plan.choice.vehicles.has(vehicle) and not has_chosen(vehicle, @added, @plan))
  }

  claim result.has(:period)
    == (@plan.choice.vehicles.size == 0
      and (@plan.choice.from, @plan.choice.until) != (none, none)
      and chosen(@added, @plan).size == 0)

  choice = @plan.choice
  if not choice.vehicles.is_empty() {
    return @unseen.keys().sorted().map(number => Miss.vehicle(number))
  }

  // If any record is chosen, the first one's vehicle has a chosen record.
  prove if chosen(@added, @plan).first() is some(first) {
    has_chosen(first.item.record.vehicle, @added, @plan)
  }

  has_period = choice.from is not none or choice.until is not none
  if has_period and @combined.is_empty() and @by_vehicle.is_empty() { [:period] } else { [] }
}
