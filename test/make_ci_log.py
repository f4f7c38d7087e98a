"""Prints a made-up log of a large project's builds, which is the load that testpack is tuned on.

Of the tests, 60% are there from the start, 3% are flaky by themselves, and 3% fail along with one of
60 fixtures. Now and then a suite breaks, a shard times out, or an outage fails everything.
"""
import argparse
import random
import sys

parser = argparse.ArgumentParser(description=__doc__)
parser.add_argument("tests", type=int)
parser.add_argument("builds", type=int)
parser.add_argument("--partial", type=float, default=0,
                    help="the share of builds that run only a tenth of the suites")
parser.add_argument("--growth", choices=["tests", "suites", "scattered"], default="tests",
                    help="new suites come a test at a time, or whole, or new tests join old suites")
parser.add_argument("--shards", choices=["suites", "tests"], default="suites",
                    help="a shard that times out is every sixteenth suite, or every sixteenth test")
parser.add_argument("--seed", type=int, default=1)
options = parser.parse_args()
test_count, build_count, rng = options.tests, options.builds, random.Random(options.seed)
old_count = test_count * 6 // 10
SHARDS = 16
WORDS = """cache index parser socket render layout query stream token buffer session upload cookie
thread timer config schema merge retry locale network storage billing search""".split()


def random_builds(chance):
    build = int(rng.expovariate(chance))
    while build < build_count:
        yield build
        build += 1 + int(rng.expovariate(chance))


def first_build(test):
    return max(0, (test - old_count) * build_count // (test_count - old_count))


# A suite is a list of ranges of tests.
suites, suite_of, grouped = [], [], old_count if options.growth == "scattered" else test_count
while len(suite_of) < grouped:
    size = min(int(10 * 30 ** rng.random()), grouped - len(suite_of))
    suites.append([(len(suite_of), len(suite_of) + size)])
    suite_of += [len(suites) - 1] * size
for test in range(grouped, test_count):
    suite_of.append(suite_of[rng.randrange(grouped)])
    suites[suite_of[test]].append((test, test + 1))

paths = ["src/{}/{}/tests/integration/test_{}_{}.py::Test{}".format(
    *rng.sample(WORDS, 3), number, rng.choice(WORDS).title()) for number in range(len(suites))]
names = ["{}::test_{}_{}_with_{}_{}".format(paths[suite], *rng.sample(WORDS, 3), test)
         for test, suite in enumerate(suite_of)]
first_builds = [first_build(suites[suite][0][0] if options.growth == "suites" else test)
                for test, suite in enumerate(suite_of)]

failures = [[] for _ in range(build_count)]  # For each build, the tests that fail just in it.
fixtures = [list(random_builds(rng.uniform(0.002, 0.03))) for _ in range(60)]
for test in range(test_count):
    kind = rng.random()
    if kind < 0.03:
        for build in random_builds(10 ** rng.uniform(-3, -1)):
            failures[build].append(test)
    elif kind < 0.06:
        chance = rng.choice([1, 0.95, 0.9])
        for build in rng.choice(fixtures):
            if rng.random() < chance:
                failures[build].append(test)

broken = [[] for _ in range(build_count)]  # For each build, the suites that are broken in it.
for start in random_builds(0.01):
    suite = rng.choice(suites)
    for build in range(start, min(start + rng.randint(1, 30), build_count)):
        broken[build].append(suite)

timeouts = {build: rng.randrange(SHARDS) for build in random_builds(0.005)}
outages = set(random_builds(0.001))


def fill(row, suite, letter):
    for start, end in suite:
        row[start:end] = letter * (end - start)


added, out = 0, sys.stdout.buffer
for build in range(build_count):
    while added < test_count and first_builds[added] <= build:
        out.write(b"test %s\n" % names[added].encode())
        added += 1
    row = bytearray(b"F" if build in outages else b"P") * test_count
    for test in failures[build]:
        row[test] = ord("F")
    for suite in broken[build]:
        fill(row, suite, b"F")
    if build in timeouts and options.shards == "tests":
        row[timeouts[build]::SHARDS] = b"T" * len(range(timeouts[build], test_count, SHARDS))
    elif build in timeouts:
        for suite in suites[timeouts[build]::SHARDS]:
            fill(row, suite, b"T")
    if rng.random() < options.partial:
        whole, row = row, bytearray(b"-") * test_count
        for suite in rng.sample(suites, len(suites) // 10):
            for start, end in suite:
                row[start:end] = whole[start:end]
    out.write(b"build %040x %s\n" % (rng.getrandbits(160), row[:added]))
