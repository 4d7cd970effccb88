"""Forward decay as it's defined: with no landmark, no fixed point and no heap."""
import math
from fractions import Fraction

MASK = 2**64 - 1


def rotate_left(word, bits):
    return (word << bits | word >> 64 - bits) & MASK


def random_words(seed):
    """Yields what Stet's random.new(seed) does, which is xoshiro256** seeded by SplitMix64."""
    state = []
    for step in range(1, 5):
        word = seed + step * 0x9E3779B97F4A7C15 & MASK
        word = (word ^ word >> 30) * 0xBF58476D1CE4E5B9 & MASK
        word = (word ^ word >> 27) * 0x94D049BB133111EB & MASK
        state.append(word ^ word >> 31)
    a, b, c, d = state
    while True:
        yield rotate_left(b * 5 & MASK, 7) * 9 & MASK
        a, b, c, d = a ^ d ^ b, b ^ c ^ a, c ^ a ^ (b << 17 & MASK), rotate_left(d ^ b, 45)


def log_priority(time, half_life, word):
    """The priority is 2 ** (time / half_life), divided by an exponentially distributed number."""
    uniform = ((word >> 12) + 0.5) / 2**52
    return Fraction(time, half_life) - Fraction(math.log2(-math.log(uniform)))


def highest(records, size, half_life, seed, belongs=lambda record: True):
    """Takes tuples that start with a time, in the order read, and returns the sample of those that belong."""
    words = random_words(seed)
    ranked = sorted(((log_priority(each[0], half_life, next(words)), each) for each in records), reverse=True)
    ranked = [(priority, record) for priority, record in ranked if belongs(record)]

    # The program rounds a priority's two terms down to 24 bits, so it could settle a closer contest
    # either way. The tests' seeds are fixed, and none of them has one.
    if len(ranked) > size:
        assert ranked[size - 1][0] - ranked[size][0] > 2**-22, "too close to call"
    return [record for _, record in ranked[:size]]
