"""Prints the log of a made-up test day on the road in road.csv: make_log.py [--fixes] [ROUNDS]

The car drives, coasts, brakes and turns in a gusty wind, and its sensors are noisy. Each round
tests every setup once, and takes about an hour. With --fixes, it logs latitude and longitude in
place of position, for the same road as gps_road.csv gives it.
"""
import csv
import math
import random
import sys
from pathlib import Path

LOGS_FIXES = "--fixes" in sys.argv
ARGUMENTS = [argument for argument in sys.argv[1:] if argument != "--fixes"]
STEP = 0.02  # s
DEGREE = 111_195  # m
# Each setup's true Crr and CdA, and the speeds in m/s at which its pairs of runs begin.
PLAN = {
    "open wheels": (0.0045, 0.150, [25, 21, 17, 13]),
    "fairings": (0.0045, 0.110, [25, 21, 17, 13]),
    "long tail": (0.0045, 0.100, [21]),
}


def read_rows(name):
    with open(Path(__file__).with_name(name)) as file:
        return list(csv.DictReader(file))


MARKS = [(float(row["position"]), float(row["elevation"])) for row in read_rows("road.csv")]
SETUPS = {row["setup"]: row for row in read_rows("setups.csv")}


def grade(position):
    for (start, low), (end, high) in zip(MARKS, MARKS[1:]):
        if start <= position < end:
            return (high - low) / (end - start)
    return 0.0


def coordinates(position, left):
    """The road runs 4 m north for each 3 m east."""
    north, east = 0.8 * position + 0.6 * left, 0.6 * position - 0.8 * left
    return -34.9 + north / DEGREE, 138.6 + east / DEGREE / math.cos(math.radians(34.9))


class Car:
    def __init__(self):
        self.tick, self.position, self.speed, self.heading, self.gust = 0, -300.0, 0.0, 1, 0.0

    def log(self, channel, value):
        print(f"{self.tick * STEP:.2f},{channel},{value}")

    def fit(self, name):
        self.log("setup", name)
        self.crr, self.cda, _ = PLAN[name]
        self.mass, self.rotating_mass, self.density = (
            float(SETUPS[name][column]) for column in ("mass", "rotating_mass", "air_density")
        )

    def step(self, push=0.0, brake=0, steering=0.0, has_gps=True):
        self.gust += -self.gust * STEP / 5 + random.gauss(0, 0.03)
        airspeed = self.speed + self.heading * (2.0 + self.gust)
        force = push - 600 * brake - self.density / 2 * self.cda * airspeed * abs(airspeed)
        force -= self.mass * 9.80665 * (self.crr + self.heading * grade(self.position))
        self.speed = max(self.speed + force / (self.mass + self.rotating_mass) * STEP, 0.0)
        self.position += self.heading * self.speed * STEP
        self.tick += 1
        if self.tick % 5 == 0:
            self.log("speed", f"{self.speed + random.gauss(0, 0.04):.2f}")
        if self.tick % 10 == 1:
            self.log("power", round(push * max(self.speed, 1.0)))
        if self.tick % 5 == 2:
            self.log("brake", brake)
        if self.tick % 25 == 3:
            self.log("steering", f"{steering + random.gauss(0, 0.7):.1f}")
        if self.tick % 50 == 4 and has_gps:
            self.log_place(self.position + random.gauss(0, 1.5))

    def log_place(self, position):
        if LOGS_FIXES:
            latitude, longitude = coordinates(position, random.gauss(2 * self.heading, 1.5))
            self.log("latitude", f"{latitude:.6f}")
            self.log("longitude", f"{longitude:.6f}")
        else:
            self.log("position", f"{position:.1f}")

    def run(self, speed, mishap):
        def progress():
            return self.position if self.heading == 1 else 1000 - self.position

        while progress() < 20:
            self.step(push=500 if self.speed < speed else 20)
        while progress() < 1020 and self.speed > 2:
            is_braking = mishap == "brake" and 800 < progress() < 805
            has_gps = not (mishap == "gps" and 850 < progress() < 930)
            self.step(brake=int(is_braking), has_gps=has_gps)
        while progress() < 1230:
            self.step(push=500 if self.speed < 12 else 20)
        while self.speed > 4:
            self.step(brake=1)
        for _ in range(400):
            self.step(steering=25)
        self.heading = -self.heading


random.seed(1)
print("time,channel,value")
car = Car()
for _ in range(int(ARGUMENTS[0]) if ARGUMENTS else 1):
    for name, (_, _, speeds) in PLAN.items():
        car.fit(name)
        for speed in speeds:
            car.run(speed, "brake" if speed == 21 else None)
            car.run(speed, "gps" if speed == 17 else None)
        car.log("setup", "")
        for _ in range(round(240 / STEP)):
            car.step(brake=1)
