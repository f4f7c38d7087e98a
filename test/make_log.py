"""Prints a made-up log of outcomes: python3 make_log.py TESTS BUILDS [SEED]

Most tests are steady. Some break along with their suite, some are flaky by themselves, and some
fail when a shared service does. Tests are added and removed over time, and now and then an outage
makes every test time out, so that hardly any is steady enough to be stored as runs.
"""
import random
import sys

test_count, build_count = int(sys.argv[1]), int(sys.argv[2])
rng = random.Random(int(sys.argv[3]) if len(sys.argv) > 3 else 1)
WORDS = """cache index parser socket render layout query stream token buffer session upload
cookie thread timer config schema merge retry locale""".split()
SUITE_SIZE = 25

failures = [[] for _ in range(build_count)]  # For each build, the tests that fail just in it.
changes = [[] for _ in range(build_count)]  # For each build, (test, its usual letter from now on).


def random_builds(chance):
    build = int(rng.expovariate(chance))
    while build < build_count:
        yield build
        build += 1 + int(rng.expovariate(chance))


def hold(tests, letter, start, length):
    for build, usual in (start, letter), (start + length, "P"):
        if build < build_count:
            changes[build] += [(test, ord(usual)) for test in tests]


services = [list(random_builds(rng.uniform(0.005, 0.05))) for _ in range(1 + test_count // 500)]
names, first_builds = [], []
for first in range(0, test_count, SUITE_SIZE):
    suite = range(first, min(first + SUITE_SIZE, test_count))
    prefix = "{}/{}_{}".format(*rng.sample(WORDS, 2), first // SUITE_SIZE)
    for _ in range(rng.choice([0, 0, 1, 2, 4])):
        broken = [test for test in suite if rng.random() < 0.7]
        hold(broken, "F", rng.randrange(build_count), rng.randint(1, 30))
    for test in suite:
        names.append("{}::{}_{}_{}".format(prefix, *rng.sample(WORDS, 2), test - first))
        first_builds.append(max(0, (2 * first - test_count) * build_count // test_count))
        kind = rng.random()
        if kind < 0.04:
            for build in random_builds(10 ** rng.uniform(-3, -1)):
                failures[build].append(test)
        elif kind < 0.10:
            chance = rng.choice([1, 1, 0.95, 0.8])
            for build in rng.choice(services):
                if rng.random() < chance:
                    failures[build].append(test)
        elif kind < 0.13:
            hold([test], rng.choice("SS-"), rng.randrange(build_count), rng.randrange(build_count))

outages = set(random_builds(0.003))
time_out = bytes.maketrans(b"PF", b"TT")
usual, added, out = bytearray(b"P" * test_count), 0, sys.stdout.buffer
for build in range(build_count):
    while added < test_count and first_builds[added] <= build:
        out.write(b"test %s\n" % names[added].encode())
        added += 1
    for test, letter in changes[build]:
        usual[test] = letter
    row = usual[:added]
    for test in failures[build]:
        if test < added and row[test] == ord("P"):
            row[test] = ord("F")
    out.write(b"build %d %s\n" % (1000 + build, row.translate(time_out) if build in outages else row))
