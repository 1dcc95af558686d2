"""Prints a busy server's trace, to time the program on: python3 busy_server.py [REQUESTS]

The default of 100,000 requests makes about 20 million events, from 2,000 sites.
"""
import bisect
import itertools
import random
import sys

SITES = 2000
LONG_LIVED_BLOCKS = 200_000
BLOCKS_PER_OPERATION = 32
FOLDERS = ["db", "net", "http", "util", "cache", "auth", "json", "template"]
FILES = ["table", "index", "conn", "parser", "buffer", "session", "str", "router", "log"]
LIFETIMES = ["nested"] * 6 + ["operation"] * 7 + ["request"] * 4 + ["long"] * 3

# Only random() is used, as its numbers are the same in every version of Python.
chance = random.Random(1).random


def pick(items):
    return items[int(chance() * len(items))]


def pop_any(items):
    at = int(chance() * len(items))
    items[at], items[-1] = items[-1], items[at]
    return items.pop()


class Site:
    def __init__(self, number):
        self.label = f"src/{pick(FOLDERS)}/{pick(FILES)}.c:{number * 7 % SITES + 1}"
        self.lifetime = pick(LIFETIMES)
        self.fixed_size = pick([16, 24, 32, 48, 64, 128, 256]) if chance() < 0.5 else None

    def size(self):
        return self.fixed_size or int(4 * 1100 ** chance())


sites = [Site(number) for number in range(SITES)]
weights = list(itertools.accumulate(1 / (rank + 1) ** 1.1 for rank in range(SITES)))
lines, long_lived = [], []
spare_addresses = {}  # For each class of sizes, as in malloc.
top = 0x7F3A00000000


def place(site):
    global top
    size = site.size()
    spare = spare_addresses.setdefault(size.bit_length(), [])
    if not spare:
        spare.append(f"{top:#x}")
        top += max(16, 1 << size.bit_length())
    return spare.pop(), size


def release(block):
    address, size = block
    spare_addresses[size.bit_length()].append(address)


def allocate(site):
    block = place(site)
    lines.append(f"alloc {block[0]} {block[1]} {site.label}")
    if site.fixed_size is None and chance() < 0.08:
        old, block = block, place(site)
        release(old)
        lines.append(f"realloc {old[0]} {block[0]} {block[1]} {site.label}")
    return block


def free(block):
    release(block)
    lines.append(f"free {block[0]}")


def operation(name, of_request):
    lines.append(f"begin {name}")
    nested, of_operation = [], []
    kept = {"nested": nested, "operation": of_operation, "request": of_request, "long": long_lived}
    for _ in range(int(BLOCKS_PER_OPERATION * (0.5 + chance()))):
        site = sites[bisect.bisect(weights, chance() * weights[-1])]
        kept[site.lifetime].append(allocate(site))
        while nested and chance() < 0.25:
            free(nested.pop())
        if of_operation and chance() < 0.2:
            free(pop_any(of_operation))
        if len(long_lived) > LONG_LIVED_BLOCKS:
            free(pop_any(long_lived))
    while nested:
        free(nested.pop())
    while of_operation:
        free(pop_any(of_operation))
    lines.append(f"end {name}")


for _ in range(int(sys.argv[1]) if len(sys.argv) > 1 else 100_000):
    lines.append("begin request")
    of_request = []
    for name in ["parse", "query", "render"]:
        operation(name, of_request)
    while of_request:
        free(pop_any(of_request))
    lines.append("end request")
    print("\n".join(lines))
    lines.clear()
