"""A slow, plain sampler. It does forward decay as it's defined, with no landmark, fixed point or heap."""
import math
from collections import namedtuple
from fractions import Fraction

MASK = 2**64 - 1

# The options that choose. `start` and `end` are --from and --until, and are None if they aren't given.
Choice = namedtuple("Choice", "vehicles start end is_per_vehicle", defaults=[(), None, None, False])


def rotate_left(word, bits):
    return (word << bits | word >> 64 - bits) & MASK


def random_words(seed):
    """Yields what Stet's random.new(seed) does, which is xoshiro256** seeded by SplitMix64."""
    state = []
    for step in range(1, 5):
        word = seed + step * 0x9E3779B97F4A7C15 & MASK
        word = (word ^ word >> 30) * 0xBF58476D1CE4E5B9 & MASK
        word = (word ^ word >> 27) * 0x94D049BB133111EB & MASK
        state.append(word ^ word >> 31)
    a, b, c, d = state
    while True:
        yield rotate_left(b * 5 & MASK, 7) * 9 & MASK
        a, b, c, d = a ^ d ^ b, b ^ c ^ a, c ^ a ^ (b << 17 & MASK), rotate_left(d ^ b, 45)


def log_priority(time, half_life, word):
    """The priority is 2 ** (time / half_life), divided by an exponentially distributed number."""
    uniform = ((word >> 12) + 0.5) / 2**52
    return Fraction(time, half_life) - Fraction(math.log2(-math.log(uniform)))


def highest(records, size, half_life, seed, belongs):
    """Takes every record, in the order read, and returns the sample of those that belong."""
    words = random_words(seed)
    ranked = sorted(((log_priority(each.time, half_life, next(words)), each) for each in records), reverse=True)
    ranked = [(priority, record) for priority, record in ranked if belongs(record)]

    # The program rounds a priority's two terms down to 24 bits, so it could settle a closer contest
    # either way. The tests' seeds are fixed, and none of them has one.
    if len(ranked) > size:
        assert ranked[size - 1][0] - ranked[size][0] > 2**-22, "too close to call"
    return [record for _, record in ranked[:size]]


def is_chosen(record, choice):
    return (
        (not choice.vehicles or record.vehicle in choice.vehicles)
        and (choice.start is None or record.time >= choice.start)
        and (choice.end is None or record.time < choice.end)
    )


def chosen_vehicles(records, choice):
    return sorted({record.vehicle for record in records if is_chosen(record, choice)})


def sample(records, size, half_life, seed, choice=Choice()):
    """Returns the records that should be printed, in order."""
    found, rows = chosen_vehicles(records, choice), []
    for group in [{vehicle} for vehicle in found] if choice.is_per_vehicle else [set(found)]:
        kept = highest(records, size, half_life, seed, lambda each: is_chosen(each, choice) and each.vehicle in group)
        rows += sorted(kept)
    return rows


def misses(records, choice):
    """Returns the named vehicles that have no chosen record. With no names, None stands for an empty period."""
    found = chosen_vehicles(records, choice)
    if choice.vehicles:
        return sorted(set(choice.vehicles) - set(found))
    return [None] if (choice.start, choice.end) != (None, None) and not found else []
