#!/usr/bin/env python3
"""Compares the built program with a slow, plain model of README.md's rules, on random yards.

The model shares nothing with the program. It solves the heat equations by Gaussian elimination.
"""
import datetime, math, os, random, re, subprocess
from fractions import Fraction

POLICIES = ["oldest", "newest", "hottest", "fastest"]
START = datetime.date(2027, 12, 20)


def random_yard(rng):
    """Masses are in kilograms, and temperatures in thousandths of a degree."""
    piles = {
        f"P{n}": dict(ends=rng.choice(["top", "bottom", "both"]), area=rng.randint(100, 900), venting=rng.randint(0, 6))
        for n in range(rng.randint(1, 4))
    }
    # Each rate is in hundredths of a percent.
    curves = {name: {t: rng.randint(0, 25) for t in rng.sample(range(-10, 80), rng.randint(1, 4))} for name in ["fir", "oak"]}
    days = [dict(air=rng.randint(-20, 30), demand=rng.choice([0, rng.randint(1, 500_000)])) for _ in range(20)]
    deliveries = []
    for n in range(rng.randint(0, 30)):
        day = rng.randint(-4, 19)
        deliveries.append(dict(
            name=f"D{n}", day=day, species=rng.choice(list(curves)), pile=rng.choice(list(piles)),
            kg=rng.choice([rng.randint(1, 50), rng.randint(1, 900_000)]),
            celsius=rng.choice([20, 55, 60]) if day < 0 or rng.random() < 0.3 else None,
        ))
    return piles, curves, days, deliveries


def date(day):
    return START + datetime.timedelta(day)


def write_sheets(piles, curves, days, deliveries):
    def write(name, header, rows):
        with open(name + ".csv", "w") as sheet:
            sheet.writelines(line + "\n" for line in [header, *(",".join(map(str, row)) for row in rows)])

    write("piles", "pile,dig_from,area_m2,venting_percent", ((name, *pile.values()) for name, pile in piles.items()))
    write("decay", "species,temp_c,loss_percent", ((name, t, r / 100) for name in curves for t, r in curves[name].items()))
    write("weather", "date,air_c", ((date(n), day["air"]) for n, day in enumerate(days)))
    write("demand", "date,dry_t", ((date(n), day["demand"] / 1000) for n, day in enumerate(days)))
    write("deliveries", "delivery,date,species,pile,dry_t,temp_c", (
        (d["name"], date(d["day"]), d["species"], d["pile"], d["kg"] / 1000, d["celsius"] or "") for d in deliveries))


def rate(curve, temperature):
    """Returns the fraction that's lost in a day, to nine places."""
    points = sorted((t * 1000, r * 100_000) for t, r in curve.items())
    billionths = points[0][1] if temperature < points[0][0] else points[-1][1]
    for (t0, r0), (t1, r1) in zip(points, points[1:]):
        if t0 <= temperature < t1:
            billionths = r0 + int(Fraction((r1 - r0) * (temperature - t0), t1 - t0))
    return Fraction(billionths, 10**9)


def solve(rows):
    for i, pivot in enumerate(rows):
        for row in rows:
            if row is not pivot and row[i]:
                factor = row[i] / pivot[i]
                row[:] = [a - factor * b for a, b in zip(row, pivot)]
    return [row[-1] / row[i] for i, row in enumerate(rows)]


def age(layers, pile, curves, air):
    depths = [Fraction(layer["kg"], 160 * pile["area"]) for layer in layers]
    rates = [rate(curves[layer["species"]], layer["temperature"]) for layer in layers]
    rows = []
    for i, layer in enumerate(layers):
        row = [0] * (len(layers) + 1)
        to_air = depths[i] * pile["venting"] / 100 + (Fraction("0.2") / depths[i] if layer is layers[-1] else 0)
        row[i] = depths[i] + to_air
        row[-1] = depths[i] * (layer["temperature"] + 1000 * rates[i] * 18_000 / Fraction("5.5")) + to_air * air * 1000
        for j in [i - 1, i + 1]:
            if 0 <= j < len(layers):
                row[j] = -Fraction("0.2") / (depths[i] + depths[j])
                row[i] -= row[j]
        rows.append(row)
    decayed = 0
    for layer, share, temperature in zip(layers, rates, solve(rows)):
        lost, layer["owed"] = divmod(layer["owed"] + layer["kg"] * share, 1)
        layer.update(kg=layer["kg"] - lost, temperature=round(temperature))
        decayed += lost
    layers[:] = [layer for layer in layers if layer["kg"]]
    return decayed


def peak(layers):
    return max(layer["temperature"] for layer in layers)


def next_face(stacks, piles, curves, policy, warning):
    faces = [(name, end) for name in stacks if stacks[name] for end in ["bottom", "top"] if piles[name]["ends"] in [end, "both"]]
    hottest = max((name for name, _ in faces), key=lambda name: peak(stacks[name]))
    is_hot = peak(stacks[hottest]) > warning

    def rank(face):
        inward = stacks[face[0]][:: 1 if face[1] == "bottom" else -1]
        if is_hot or policy == "hottest":
            depth = [layer["temperature"] for layer in inward].index(peak(inward))
            return face[0] != hottest, sum(layer["kg"] for layer in inward[:depth])
        exposed = inward[0]
        if policy == "fastest":
            return -rate(curves[exposed["species"]], exposed["temperature"]), exposed["arrival"]
        if policy == "newest":
            return -exposed["arrival"], face[1] != "top"
        return exposed["arrival"]

    return *min(faces, key=rank), is_hot


def simulate(piles, curves, days, deliveries, policy, warning):
    """Returns the cuts, the excess heat of each hot pile on each day, and the books."""
    stacks = {name: [] for name in piles}
    cuts, excesses, decayed, used = [], [], 0, 0
    for n, day in enumerate(days):
        decayed += sum(age(stacks[name], piles[name], curves, day["air"]) for name in piles)
        for arrival, d in enumerate(sorted(deliveries, key=lambda d: d["day"])):
            if max(d["day"], 0) == n:
                temperature = (d["celsius"] or day["air"]) * 1000
                stacks[d["pile"]].append(dict(d, arrival=arrival, temperature=temperature, owed=Fraction(1, 2)))
        excesses += [peak(layers) - warning for layers in stacks.values() if layers and peak(layers) > warning]
        wanted = day["demand"]
        while wanted and any(stacks.values()):
            name, end, is_hot = next_face(stacks, piles, curves, policy, warning)
            layer = stacks[name][0 if end == "bottom" else -1]
            kg = min(wanted, layer["kg"])
            cuts.append((str(date(n)), end, name, is_hot, layer["name"], layer["species"], kg))
            wanted, used, layer["kg"] = wanted - kg, used + kg, layer["kg"] - kg
            stacks[name] = [layer for layer in stacks[name] if layer["kg"]]
    stored = sum(layer["kg"] for layers in stacks.values() for layer in layers)
    return cuts, excesses, [sum(d["kg"] for d in deliveries), stored, used, decayed]


def run(*arguments):
    return subprocess.run([os.environ["PROGRAM"], *arguments], check=True, capture_output=True, encoding="utf-8").stdout


def digits(number):
    return int(re.sub("[,.]", "", number))


def printed_cuts(orders):
    cuts = []
    for line in orders.splitlines():
        if found := re.match(r"(\S+): the mill needs", line):
            day = found[1]
        elif found := re.match(r"  \d+\. Dig \S+ t from the (\w+) of (\w+)(, which is too hot)?", line):
            face = found[1], found[2], bool(found[3])
        elif found := re.match(r"     (\S+) +of \S+ +(\w+) +(\S+) t", line):
            cuts.append((day, *face, found[1], found[2], digits(found[3])))
    return cuts


def check(seed):
    yard = random_yard(random.Random(seed))
    write_sheets(*yard)
    comparison = run("compare", ".")
    scores = {}
    for policy in POLICIES:
        cuts, excesses, books = simulate(*yard, policy, 55_000)
        assert printed_cuts(run("orders", ".", "--policy", policy)) == cuts, (seed, policy)
        risks, printed_books = [line.split() for line in comparison.splitlines() if line.startswith(policy)]
        assert [digits(cell) for cell in printed_books[1:]] == books, (seed, policy)
        tenths = math.ceil(Fraction(sum(excesses), 100))
        shortfall = sum(day["demand"] for day in yard[2]) - books[2]
        assert [digits(cell) for cell in [risks[1], *risks[-3:]]] == [books[3], len(excesses), tenths, shortfall], (seed, policy)
        scores[policy] = tenths, books[3]
    best = min(POLICIES, key=scores.get)
    assert f"Recommended: {best} " in comparison, seed
    assert run("orders", ".") == run("orders", ".", "--policy", best), seed


for seed in range(40):
    check(seed)
