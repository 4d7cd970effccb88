"""Makes random logs, about half of which are damaged."""
from helpers.tlog import DAY, MAX_TIME, frame


def random_log(rng, vehicles=None):
    """Each frame is from one of `vehicles`, or else from any vehicle."""
    data, time = bytearray(), rng.choice([0, 20_000 * DAY, MAX_TIME - 100 * DAY])
    for _ in range(rng.choices([0, 1, 5, 40, 9000], weights=[2, 2, 10, 10, 1])[0]):
        time += rng.choice([0, 1, 1000, DAY])
        size = 65535 - 12 if rng.random() < 0.001 else rng.randrange(20)
        data += frame(time, rng.choice(vehicles) if vehicles else rng.getrandbits(32), rng.randbytes(size))
    for _ in range(rng.choice([0, 0, 1, 3])):
        at = rng.randrange(len(data) + 1)
        removed, added = rng.choice(
            [(1, rng.randbytes(1)), (len(data), b""), (0, bytes(rng.randrange(40))), (3, b"")]
        )
        data[at : at + removed] = added
    return bytes(data)
