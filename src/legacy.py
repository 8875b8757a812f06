"""Answers the port in legacy.stet by calling the old module."""
import math

import mast_calc
from stet import Standing


def rounded_up(leverage):
    """Rounds up, to be on the safe side, but not for the float error in 11760.000000000004."""
    return math.ceil(round(leverage, 6))


def leverages(site):
    winds = [(float(wind.from_), float(wind.speed)) for wind in site.winds]
    mounts = [(float(mount.height), float(mount.bearing)) for mount in site.mounts]

    def on_every_mount(dimensions):
        size = float(dimensions.length), float(dimensions.width), float(dimensions.depth)
        return [[rounded_up(mast_calc.leverage(*size, *mount, *wind)) for wind in winds] for mount in mounts]

    return [on_every_mount(antenna.dimensions) for antenna in site.antennas]


def fixed_mount(antenna):
    match antenna.standing:
        case Standing.fixed(mount):
            return mount
    return None


def highest_free(site):
    fixed_mounts = [fixed_mount(antenna) for antenna in site.antennas]
    return mast_calc.place(fixed_mounts, [float(mount.height) for mount in site.mounts])
