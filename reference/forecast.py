"""Works out figures by a different method from the page's, for its tests to expect.

It reads its days from the text of `Sample.readings` in samples.stet and `Shape.readings` in
forecast.tests.

It climbs a meter at a time, saturates the parcel when its vapor no longer fits, and then balances
heat against condensation at each step. Run it from the project's top, with no arguments.
"""
import math
import re
from itertools import groupby

G, R, CP, L, PUSH, DEEP, SLIGHT = 9.80665, 287.04, 1005.7, 2.501e6, 12.5, 3000, 1.0


def capacity(kelvin, pressure):
    vapor = 6.112 * math.exp(17.67 * (kelvin - 273.15) / (kelvin - 29.65))
    return 0.622 * vapor / (pressure - vapor)


def climb(elevation, rows):
    """Yields the height, the buoyancy and whether the parcel is cloudy, for each meter."""
    pressure = 1013.25 * (1 - 0.0065 * elevation / 288.15) ** 5.25588
    parcel = rows[0][1] + 273.15
    water = capacity(rows[0][2] + 273.15, pressure)
    for (low, below, _), (high, above, _) in zip(rows, rows[1:]):
        for height in range(low + 1, high + 1):
            air = 273.15 + below + (above - below) * (height - low) / (high - low)
            drop = G / (R * air)
            pressure *= 1 - drop
            parcel *= 1 - drop * R / CP
            fits = capacity(parcel, pressure)
            is_cloudy = water > fits
            if is_cloudy:
                slope = (capacity(parcel + 0.001, pressure) - fits) / 0.001
                condensed = (water - fits) / (1 + slope * L / CP)
                parcel += condensed * L / CP
                water -= condensed
            yield height, G * (parcel - air) / air, is_cloudy


def fate(elevation, rows):
    energy, base, top, warmth = PUSH, None, None, 0
    for height, buoyancy, is_cloudy in climb(elevation, rows):
        if is_cloudy:
            base = base or height
            warmth = warmth + buoyancy if buoyancy > 0 else 0
            top = height if warmth >= SLIGHT else top
        energy += buoyancy if is_cloudy else min(buoyancy, 0)
        if energy <= 0:
            break
    else:
        if buoyancy > 0 or not top or top - base < DEEP:
            return "escapes", height
    if not base:
        return "stalls", height
    if not top:
        return "cloud", height
    return "towers" if top - base >= DEEP else "cloud", top


def with_surface(rows, temperature):
    return [(0, temperature, rows[0][2])] + rows[1:]


def describe(elevation, rows):
    path = list(climb(elevation, rows))
    base = next(height for height, _, is_cloudy in path if is_cloudy)
    stretches = [list(run) for is_rising, run in groupby(path, lambda at: at[2] and at[1] > 0) if is_rising]
    rising = [(sum(buoyancy for _, buoyancy, _ in run), run[0][0]) for run in stretches]
    rising = [(energy, bottom) for energy, bottom in rising if energy >= SLIGHT]
    richest = max(rising)[1] if rising else 0
    lid = -sum(min(buoyancy, 0) for _, buoyancy, _ in path[:richest])
    return f"base {base}, energy {sum(energy for energy, _ in rising):.0f}, lid {lid:.0f}, {fate(elevation, rows)}"


def breakthrough(elevation, rows):
    def is_through(tenths):
        return fate(elevation, with_surface(rows, tenths / 10))[0] in ("towers", "escapes")

    present, dew_point = round(rows[0][1] * 10), round(rows[0][2] * 10)
    if not is_through(present):
        return next((tenths / 10 for tenths in range(present, 601) if is_through(tenths)), None)
    stalls = [tenths for tenths in range(dew_point, present) if not is_through(tenths)]
    return (stalls[-1] + 1 if stalls else dew_point) / 10


def days_in(path, function):
    """Yields the name, the elevation and the rows of each case in a function's `match`.

    A case has a list of rows. The number outside that is its elevation, which is 0 if there's none.
    """
    [body] = re.findall(rf"fn {re.escape(function)}\(.*?\n}}", open(path).read(), re.S)
    cases = re.split(r":(\w+) =>", body)[1:]
    for name, case in zip(cases[::2], cases[1::2]):
        before, listed, after = re.split(r"[\[\]]", case)
        [elevation] = re.findall(r"-?\d[\d_]*", before + after) or [0]
        rows = [(int(z), float(t), float(d)) for z, t, d in re.findall(r"\((\S+), (\S+), (\S+)\)", listed)]
        yield name, int(elevation), rows


for path, function in [("site/src/samples.stet", "Sample.readings"), ("site/src/forecast.tests", "Shape.readings")]:
    for name, elevation, rows in days_in(path, function):
        print(f"{name}: {describe(elevation, rows)}, breaks at {breakthrough(elevation, rows)}")
        print(f"  at 35 degrees: {describe(elevation, with_surface(rows, 35))}")
