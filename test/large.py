#!/usr/bin/env python3
"""Runs the built program, $PROGRAM, on a large warehouse whose scans are turned and noisy.

It's 100 by 60 meters in squares of 10 cm. An argument multiplies both sides.
"""
import math
import os
import random
import re
import subprocess
import sys
import time

SCALE = int(sys.argv[1]) if len(sys.argv) > 1 else 1
WIDTH, HEIGHT, DEGREES = 1000 * SCALE, 600 * SCALE, 117.3
rng = random.Random(1)


def fill(rows, left, top, width, height, mark):
    for y in range(top, top + height):
        rows[y][left:left + width] = mark * width


plan = [['#'] * WIDTH for _ in range(HEIGHT)]
fill(plan, 2, 2, WIDTH - 4, HEIGHT - 4, '.')
for y in range(100, HEIGHT - 40, 40):
    fill(plan, 40, y, WIDTH - 80, 12, '=')
    fill(plan, rng.randrange(300, WIDTH - 100), y, 30, 12, '.')
fill(plan, 0, 0, 122, 62, '#')  # A store room, with one door.
fill(plan, 2, 2, 118, 58, '.')
fill(plan, 50, 60, 20, 2, '.')
places = [(rng.randrange(50, WIDTH - 50), 125 + 40 * (n % 11)) for n in range(19)]
stations = [f'station s{n} {x},{y}' for n, (x, y) in enumerate(places)]
stations.append('station store 30,30')

world = [row[:] for row in plan]
fill(world, 52, 62, 16, 10, '#')  # A pallet at the door.
fill(world, 100, 300, 60, 12, '.')  # Shelving that's gone.
fill(world, 400, HEIGHT - 5, 300, 1, '#')  # A doubled wall.
fill(world, 600, 20, 100, 40, '?')
swept = [row[:] for row in world]
for _ in range(1000 * SCALE * SCALE):
    x, y = rng.randrange(200, WIDTH - 10), rng.randrange(10, HEIGHT - 10)
    world[y][x] = '#'
for x, y in places:  # A speck that spills onto a station would leave its trips unconfirmed.
    fill(world, x - 1, y - 1, 3, 3, '.')
fill(world, WIDTH // 2 - 10, 30, 26, 26, '.')  # A speck here would show the passer-by, below.

side = round(math.hypot(WIDTH, HEIGHT))


def write_scan(name, rows, degrees):
    cos, sin = math.cos(math.radians(degrees)), math.sin(math.radians(degrees))

    def reading(across, down):
        x = round(cos * (across - side / 2) - sin * (down - side / 2) + WIDTH / 2)
        y = round(sin * (across - side / 2) + cos * (down - side / 2) + HEIGHT / 2)
        return rows[y][x].replace('=', '#') if 0 <= x < WIDTH and 0 <= y < HEIGHT else '?'

    with open(name, 'w') as file:
        file.write('\n'.join(''.join(reading(x, y) for x in range(side)) for y in range(side)))


def run(*args):
    start = time.time()
    command = [os.environ['PROGRAM'], 'plan', *args, '--width', '8']
    output = subprocess.run(command, capture_output=True, text=True, check=True).stdout
    print(f'{WIDTH} by {HEIGHT} took {time.time() - start:.1f} s with {" ".join(args)}')
    return output


with open('plan', 'w') as file:
    file.write('\n'.join([''.join(row) for row in plan] + stations))
write_scan('scan', world, DEGREES)
report = run('scan')


def expect(pattern, count=1):
    found = re.findall(pattern, report, re.MULTILINE)
    assert len(found) == count, f'expected {count} of {pattern}, but found {len(found)}'
    return found


def expect_patch(start, corners):
    """Turning a grid and turning it back can move an edge by one square."""
    found = expect(rf'^{start} +\d+ +(\d+),(\d+) to (\d+),(\d+) ')[0]
    assert all(abs(int(a) - b) <= 1 for a, b in zip(found, corners)), f'{start} is at {found}'


assert abs(float(expect(r'^Turn the scan (\S+) degrees')[0]) - DEGREES) < 0.05
expect(r'^Warning', 0)
expect_patch(r'P1 +new object', (52, 62, 67, 71))
expect_patch(r'P\d+ +removed shelving', (100, 300, 159, 311))
expect_patch(r'P\d+ +likely ghost', (400, HEIGHT - 5, 699, HEIGHT - 5))
expect(r'^P\d+ +opening', 0)
expect(r'^P1 .* stops 19 trips$')
expect(r' to store .* impossible +none +cut by P1\b', 19)
expect(r'^s\d+ to s\d+ .* open, ', 171)

# With the specks set aside, few new objects are left, and the pallet still stops its trips.
small_objects = len(re.findall(r'^P\d+ +new object +[1-4] ', report, re.MULTILINE))
assert small_objects > 500, f'there are only {small_objects} small objects'
report = run('scan', '--speck', '4')
expect(r'^P\d+ +new object +[1-4] ', 0)
expect(rf'^Not listed: {small_objects:,} specks of ')
expect(r'^P1 .* stops 19 trips$')
expect(r'^s\d+ to s\d+ .* open, ', 171)

# The aisles are swept of specks, and two later passes each see a half of the building. In the last,
# somebody stands where the other two saw floor.
left, right = ([row[:] for row in world[:100] + swept[100:]] for _ in range(2))
fill(left, WIDTH // 2 + 50, 0, WIDTH // 2 - 50, HEIGHT, '?')
fill(right, 0, 0, WIDTH // 2 - 50, HEIGHT, '?')
fill(right, WIDTH // 2, 40, 6, 6, '#')
write_scan('left', left, -31.0)
write_scan('right', right, 64.5)
report = run('scan', 'left', 'right')

expect(r'^Scan \d: Turn the scan', 3)
expect(r'Warning', 0)
expect_patch(r'P1 +new object', (52, 62, 67, 71))
expect(r'^P1 .* 2 of 2 +stops 19 trips$')
expect(r'^P\d+ +passing object +\d\d +\d+,(39|40|41) to .* 1 of 3 ')
expect(r' to store .* impossible +none +cut by P1\b', 19)
expect(r'^s\d+ to s\d+ .* open, ', 171)
