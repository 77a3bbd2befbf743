#!/usr/bin/env python3
"""Runs the largest round through the built server, with every party connected at once.

Each of 499 investors has a note and invests. Then the round is sized, and they offer far more, with
rights and reserves. Each result is compared with Python's exact fractions.
"""
import asyncio
import time
from fractions import Fraction
from math import ceil, floor

from built_server import HOST, PORT, running, token

INVESTORS = [f"investor-{i:023}" for i in range(499)]
VALUATION, POOL, HELD = 10**12, Fraction("12.34") / 100, 10**11
SIZE = 10**12 - 1


def note(i):
    """The amount, discount and cap, which all differ so that the fractions don't cancel."""
    return f"{300_000_000 + 7 * i}.01", f"{i / 10:.2f}", f"{600_000_000_000 + 1_000_003 * i}.07"


def investment(i):
    return 100_000_000 + 13 * i


def large_offer(i):
    """Some are over the size, and some are under the party's pro rata amount."""
    return 10**12 if i % 3 == 0 else 1_000_003 * i * i


def has_right(i):
    return i % 4 != 0


def reserve(i):
    return 1_000_000_007 + 11 * i


def conversions(raised):
    """The shares that each investor's note converts into, and the round's price."""
    value = VALUATION - POOL * (VALUATION + raised)
    fractions = []
    for i in range(len(INVESTORS)):
        amount, discount, cap = map(Fraction, note(i))
        fractions.append(max(amount / (value * (1 - discount / 100)), amount / cap))

    capitalization = floor(HELD / (1 - sum(fractions)))
    return [floor(f * capitalization) for f in fractions], value / capitalization


def shared_out():
    """Each investor's allocation in the sized round."""
    everyone, size = range(len(INVESTORS)), 100 * SIZE
    converted, _ = conversions(SIZE)
    rights = [size * converted[i] // (HELD + sum(converted)) if has_right(i) else 0 for i in everyone]
    offers = [min(100 * large_offer(i), size) for i in everyone]
    given = [0 for _ in everyone]
    for goals in rights, [100 * reserve(i) for i in everyone], offers:
        lacks = [max(min(goals[i], offers[i]) - given[i], 0) for i in everyone]
        covered = min(Fraction(size - sum(given), sum(lacks)), 1)
        exact = [lack * covered for lack in lacks]
        spare = int(sum(part % 1 for part in exact))
        lucky = sorted(everyone, key=lambda i: -(exact[i] % 1))[:spare]
        given = [given[i] + floor(exact[i]) + (i in lucky) for i in everyone]

    return [Fraction(cents, 100) for cents in given]


def expected_shares(allocations):
    """Each investor's shares, and the pool."""
    converted, price = conversions(sum(allocations))
    shares = [count + floor(amount / price) for count, amount in zip(converted, allocations)]
    return shares, ceil((HELD + sum(shares)) * POOL / (1 - POOL))


class Client:
    """Reads all that it's sent, and keeps the latest model as a list of each line's fields.

    `last` is that model's LAST line, or None.
    """

    async def connect(self, name):
        self.name, self.model, self.replies = name, [], asyncio.Queue()
        self.all_agreed = asyncio.Event()
        self.reader, self.writer = await asyncio.open_connection(HOST, PORT)
        self.listening = asyncio.create_task(self.listen())
        assert (await self.ask(f"LOGIN {token(name)}")).startswith("HELLO")
        return self

    async def listen(self):
        lines, last = [], None
        while line := (await self.reader.readline()).decode():
            if line.startswith(("HELLO", "OK", "ERR")):
                self.replies.put_nowait(line)
            elif line.startswith(("MODEL", "ROW", "TOTAL")):
                lines.append(line)
                if line.startswith("ROW") and self.name != "ann":
                    assert line.split()[1] == self.name, f"{self.name} was sent {line}"
            elif line.startswith("LAST"):
                last = line.rstrip()
                if self.name != "ann":
                    names = {word for word in line.split() if word.startswith("investor-")}
                    assert names <= {self.name}, f"{self.name} was sent {line}"
            elif line == "END\n":
                if lines[-1].endswith("agreed=500/500\n"):
                    self.model = [dict(w.split("=") for w in each.split() if "=" in w) for each in lines]
                    self.last = last
                    self.all_agreed.set()
                lines, last = [], None

    async def ask(self, command):
        self.writer.write(f"{command}\n".encode())
        return await self.replies.get()

    async def run(self, command):
        reply = await self.ask(command)
        assert reply.startswith("OK"), f"{command}: {reply}"
        return int(reply.split()[1])


async def negotiate():
    ann = await Client().connect("ann")
    await ann.run(f"START {VALUATION} {HELD}")
    for i, name in enumerate(INVESTORS):
        await ann.run(f"ADD {name}")
        await ann.run(f"NOTE {name} {' '.join(note(i))}")
    assert await ann.ask("ADD one-more") == "ERR too_many_parties\n"

    investors = [await Client().connect(name) for name in INVESTORS]
    await asyncio.gather(*(each.run(f"INVEST {investment(i)}") for i, each in enumerate(investors)))
    await settle(ann, investors, "POOL 12.34", [investment(i) for i in range(len(INVESTORS))])

    await ann.run("SIZE 1")
    await asyncio.gather(*(each.run(f"INVEST {large_offer(i)}") for i, each in enumerate(investors)))
    for i, name in enumerate(INVESTORS):
        await ann.run(f"PRORATA {name} {'yes' if has_right(i) else 'no'}")
        await ann.run(f"RESERVE {name} {reserve(i)}")
    await settle(ann, investors, f"SIZE {SIZE}.00", shared_out())


async def settle(ann, investors, last_change, allocations):
    """Makes the last change, has everyone agree to it, and checks what they were all sent."""
    everyone = [ann] + investors
    for each in everyone:
        each.all_agreed.clear()

    began = time.monotonic()
    version = await ann.run(last_change)
    print(f"{last_change} took {1000 * (time.monotonic() - began):.0f} ms")
    await asyncio.gather(*(each.run(f"AGREE {version}") for each in everyone))
    for each in everyone:
        await each.all_agreed.wait()

    shares, pool = expected_shares(allocations)
    summary, *rows, total = ann.model
    assert [Fraction(row["invested"]) for row in rows] == [0] + allocations
    assert Fraction(summary["raised"]) == sum(allocations)
    assert [int(row["shares"]) for row in rows] == [HELD] + shares
    assert int(total["pool"]) == pool and int(total["shares"]) == HELD + sum(shares) + pool
    assert {row["by"] for row in rows[1:]} == {"cap", "discount"}
    for row, each in zip(rows[1:], investors):
        assert each.model == [summary, row, total]
    assert {each.last for each in everyone} == {f"LAST ann {last_change}"}


async def main():
    with running(["ann"], INVESTORS):
        await asyncio.wait_for(negotiate(), 240)


asyncio.run(main())
