"""Writes telemetry frames, for the tests and for testdata/make.py."""
import struct

MAX_TIME = 253_402_300_799_999
SECOND = 1000
MINUTE = 60 * SECOND
HOUR = 60 * MINUTE
DAY = 24 * HOUR
OCTOBER_2026 = 1_790_812_800 * SECOND


def frame(time, vehicle, payload=b""):
    return struct.pack("<HQI", 12 + len(payload), time, vehicle) + payload


def zeroed(data, start, end):
    return data[:start] + bytes(end - start) + data[end:]
