"""Simplified wind leverage, and placement on the highest free mount.

This is a stand-in for the owner's old module, which didn't come with the spec (see README.md).
Lengths are in metres, speeds in metres per second, and bearings in degrees clockwise from north.
"""
import math

AIR_DENSITY = 1.225  # kg/m³
DRAG_COEFFICIENT = 1.2


def leverage(length, width, depth, height, facing, wind_from, wind_speed):
    """Returns the moment, in newton metres, that a box-shaped antenna puts on the mast's base."""
    angle = math.radians(wind_from - facing)
    area = length * (width * abs(math.cos(angle)) + depth * abs(math.sin(angle)))
    pressure = 0.5 * AIR_DENSITY * wind_speed**2
    return pressure * DRAG_COEFFICIENT * area * height


def place(fixed_mounts, mount_heights):
    """Gives each antenna in turn the highest free mount, and returns the mounts' indexes.

    fixed_mounts has an item for each antenna: the index of the mount that it has to keep, or None.
    An antenna gets None if the mounts have run out.
    """
    free = [mount for mount in range(len(mount_heights)) if mount not in fixed_mounts]
    highest_first = iter(sorted(free, key=lambda mount: -mount_heights[mount]))
    return [next(highest_first, None) if mount is None else mount for mount in fixed_mounts]
