#!/usr/bin/env python3
"""Compares the built program with a slow, plain model of README.md's rules, on random yards.

The model shares nothing with the program. It solves the heat equations by Gaussian elimination.
Every word of each report is compared, and so are the notes. The spacing is left to the tests in src/.
"""
import copy, csv, datetime, itertools, math, os, random, subprocess
from fractions import Fraction

POLICIES = ["oldest", "newest", "hottest", "fastest"]
START = datetime.date(2027, 12, 20)
USUAL_WARNING = 55_000
TOO_HOT, OFF_RECIPE = ", which is too hot", ", off the recipe"


def random_yard(rng, scale):
    """Masses are in kilograms. A scale of 1,000 brings the loads near the most that can be entered."""
    piles = {
        f"P{n}": dict(ends=rng.choice(["top", "bottom", "both"]), area=scale * rng.randint(100, 900), venting=rng.randint(0, 6))
        for n in range(rng.randint(1, 4))
    }
    # Each rate is in hundredths of a percent.
    curves = {name: {t: rng.randint(0, 25) for t in rng.sample(range(-10, 80), rng.randint(1, 4))} for name in ["fir", "oak"]}
    days = [dict(air=rng.randint(-20, 30), demand=rng.choice([0, rng.randint(1, scale * 500_000)])) for _ in range(20)]
    deliveries = []
    for n in range(rng.randint(0, 30)):
        day = rng.randint(-4, 19)
        deliveries.append(dict(
            name=f"D{n}", day=day, species=rng.choice(list(curves)), pile=rng.choice(list(piles)),
            kg=rng.choice([rng.randint(1, 50), rng.randint(1, scale * 900_000)]),
            celsius=rng.choice([20, 55, 60]) if day < 0 or rng.random() < 0.3 else None,
        ))
    return piles, curves, days, deliveries


def frozen_yard(rng, scale):
    """Some deliveries are entered at 0 °C, which isn't the same as a blank."""
    piles, curves, days, deliveries = random_yard(rng, scale)
    return piles, curves, days, [dict(d, celsius=rng.choice([0, d["celsius"]])) for d in deliveries]


def crowded_yard(rng, scale):
    """Several piles are hot at once, and a day's deliveries often come to just about its demand."""
    piles = {f"P{n}": dict(ends=rng.choice(["top", "top", "bottom", "both"]), area=scale * 20, venting=1) for n in range(4)}
    curves = {"fir": {20: 2, 60: 8}}
    days = [dict(air=rng.choice([10, 20, 56]), demand=scale * rng.choice([20_000, 40_000])) for _ in range(8)]
    deliveries = []
    for n in range(50):
        day = rng.choice([-1, *range(8)]) if n >= 20 else -1
        deliveries.append(dict(
            name=f"D{n}", day=day, species="fir", pile=rng.choice(list(piles)),
            kg=scale * rng.choice([19_999, 20_000, 20_000, 40_000]),
            celsius=rng.choice([30, 56, 58, 64] if day < 0 else [None, None, None, 55, 57]),
        ))
    return piles, curves, days, deliveries


def mixed_yard(rng, scale):
    """Four species lie in thin layers, whose masses are so alike that ends are often equally near a wanted one."""
    piles = {f"P{n}": dict(ends=rng.choice(["top", "bottom", "both", "both"]), area=scale * 20, venting=3) for n in range(4)}
    curves = {name: {20: rng.choice([0, 0, 0, 2])} for name in ["fir", "oak", "ash", "elm"]}
    days = [dict(air=20, demand=scale * rng.choice([0, 20_000, 50_000, 70_001, 100_000])) for _ in range(8)]
    deliveries = []
    for n in range(45):
        day = rng.randint(0, 7) if n >= 20 else -1
        deliveries.append(dict(
            name=f"D{n}", day=day, species=rng.choice(["fir", "fir", "fir", "oak", "oak", "ash"]), pile=rng.choice(list(piles)),
            kg=scale * rng.choice([10_000, 10_000, 20_000]), celsius=rng.choice([20, 30, 40] * 6 + [60]),
        ))
    return piles, curves, days, deliveries


def random_recipes(rng, curves, days):
    """Returns shuffled rows of a day, a species and a percent, which is in hundredths."""
    rows = []
    for day in rng.sample(range(-3, len(days) + 2), rng.randint(1, 4)):
        left = 10_000
        for species in rng.sample(list(curves), rng.randint(1, len(curves))):
            percent = rng.choice([0, left, left // 2, left // 2, rng.randint(0, left), rng.randint(0, left)])
            rows.append((day, species, percent))
            left -= percent
    rng.shuffle(rows)
    return rows


def date(day):
    return START + datetime.timedelta(day)


def write_sheets(piles, curves, days, deliveries, recipes):
    def write(name, header, rows):
        with open(name + ".csv", "w") as sheet:
            sheet.writelines(line + "\n" for line in [header, *(",".join(map(str, row)) for row in rows)])

    write("piles", "pile,dig_from,area_m2,venting_percent", ((name, *pile.values()) for name, pile in piles.items()))
    write("decay", "species,temp_c,loss_percent", ((name, t, r / 100) for name in curves for t, r in curves[name].items()))
    write("weather", "date,air_c", ((date(n), day["air"]) for n, day in enumerate(days)))
    write("demand", "date,dry_t", ((date(n), day["demand"] / 1000) for n, day in enumerate(days)))
    write("deliveries", "delivery,date,species,pile,dry_t,temp_c", (
        (d["name"], date(d["day"]), d["species"], d["pile"], d["kg"] / 1000, "" if d["celsius"] is None else d["celsius"])
        for d in deliveries))
    if recipes:
        write("recipe", "from,species,percent", ((date(day), name, percent / 100) for day, name, percent in recipes))
    elif os.path.exists("recipe.csv"):
        os.remove("recipe.csv")


def rate(curve, temperature):
    """Returns the fraction that's lost in a day, to nine places."""
    points = sorted((t * 1000, r * 100_000) for t, r in curve.items())
    billionths = points[0][1] if temperature < points[0][0] else points[-1][1]
    for (t0, r0), (t1, r1) in zip(points, points[1:]):
        if t0 <= temperature < t1:
            billionths = r0 + int(Fraction((r1 - r0) * (temperature - t0), t1 - t0))
    return Fraction(billionths, 10**9)


def solve(rows):
    for i, pivot in enumerate(rows):
        for row in rows:
            if row is not pivot and row[i]:
                factor = row[i] / pivot[i]
                row[:] = [a - factor * b for a, b in zip(row, pivot)]
    return [row[-1] / row[i] for i, row in enumerate(rows)]


def age(layers, pile, curves, air):
    depths = [Fraction(layer["kg"], 160 * pile["area"]) for layer in layers]
    rates = [rate(curves[layer["species"]], layer["temperature"]) for layer in layers]
    rows = []
    for i, layer in enumerate(layers):
        row = [0] * (len(layers) + 1)
        to_air = depths[i] * pile["venting"] / 100 + (Fraction("0.2") / depths[i] if layer is layers[-1] else 0)
        row[i] = depths[i] + to_air
        row[-1] = depths[i] * (layer["temperature"] + 1000 * rates[i] * 18_000 / Fraction("5.5")) + to_air * air * 1000
        for j in [i - 1, i + 1]:
            if 0 <= j < len(layers):
                row[j] = -Fraction("0.2") / (depths[i] + depths[j])
                row[i] -= row[j]
        rows.append(row)
    decayed = 0
    for layer, fraction, temperature in zip(layers, rates, solve(rows)):
        lost, layer["owed"] = divmod(layer["owed"] + layer["kg"] * fraction, 1)
        layer.update(kg=layer["kg"] - lost, temperature=round(temperature))
        decayed += lost
    layers[:] = [layer for layer in layers if layer["kg"]]
    return decayed


def peak(layers):
    return max(layer["temperature"] for layer in layers)


def arrival_temperature(delivery, day):
    return 1000 * (day["air"] if delivery["celsius"] is None else delivery["celsius"])


def hot_order(peaks, piles, todays, day, warning):
    def is_buried(name):
        fresh = [d for d in todays if d["pile"] == name and d["kg"]]
        is_cool = all(arrival_temperature(d, day) <= warning for d in fresh)
        return piles[name]["ends"] == "top" and mass(fresh) >= day["demand"] and is_cool

    hot = sorted((name for name in peaks if peaks[name] > warning), key=lambda name: -peaks[name])
    return [name for name in hot if not is_buried(name)] + [name for name in hot if is_buried(name)]


def shares_on(recipes, day, demand):
    """Returns the kilograms that are asked of each share, or None on a day before the first recipe."""
    begun = [start for start, _, _ in recipes if start <= day]
    if not begun:
        return None
    shares, running = {}, 0
    for start, species, percent in recipes:
        if start == max(begun):
            running += Fraction(percent, 10_000) * demand
            shares[species] = math.floor(running) - sum(shares.values())
    return shares | {"others": demand - sum(shares.values())}


def share_of(layer, shares):
    return layer["species"] if layer["species"] in shares else "others"


def fed_to(share, shares, cuts):
    return mass(chips for _, chips in cuts if share_of(chips, shares) == share)


def off_recipe(log):
    shares = log["shares"] or {}
    return sum(max(fed_to(share, shares, log["cuts"]) - asked, 0) for share, asked in shares.items())


def unfinished_stay(cuts, stay):
    """Returns the end where the day's cuts leave the crew, if it has dug less than the stay since it came there."""
    for face, visit in itertools.groupby(reversed(cuts), lambda cut: cut[0][:2]):
        return face if mass(chips for _, chips in visit) < stay else None


def next_face(stacks, piles, curves, policy, hot_pile, room, stay_at):
    """`room` gives what a layer's share still lacks."""
    def layers_from(face):
        return stacks[face[0]][:: 1 if face[1] == "bottom" else -1]

    def in_the_way(face):
        inward = layers_from(face)
        return min((mass(inward[:at]) for at, layer in enumerate(inward) if room(layer) > 0), default=math.inf)

    faces = [(name, end) for name in stacks if stacks[name] for end in ["bottom", "top"] if piles[name]["ends"] in [end, "both"]]
    is_hot = hot_pile is not None
    least = min(map(in_the_way, faces))
    if not is_hot:
        faces = [face for face in faces if in_the_way(face) == least]
        faces = [face for face in faces if face == stay_at] or faces
    target = hot_pile or max((name for name, _ in faces), key=lambda name: peak(stacks[name]))

    def rank(face):
        inward = layers_from(face)
        if is_hot or policy == "hottest":
            depth = [layer["temperature"] for layer in inward].index(peak(inward))
            return face[0] != target, sum(layer["kg"] for layer in inward[:depth])
        exposed = inward[0]
        if policy == "fastest":
            return -rate(curves[exposed["species"]], exposed["temperature"]), exposed["arrival"]
        if policy == "newest":
            return -exposed["arrival"], face[1] != "top"
        return exposed["arrival"]

    return *min(faces, key=rank), TOO_HOT if is_hot else OFF_RECIPE if least else ""


def simulate(piles, curves, days, deliveries, recipes, policy, warning, stay):
    """Returns a record of each day. Temperatures are in thousandths of a degree."""
    stacks = {name: [] for name in piles}
    logs, delivered, decayed, used = [], 0, 0, 0
    for n, day in enumerate(days):
        decayed += sum(age(stacks[name], piles[name], curves, day["air"]) for name in piles)
        for arrival, d in enumerate(sorted(deliveries, key=lambda d: d["day"])):
            if max(d["day"], 0) == n:
                temperature = arrival_temperature(d, day)
                stacks[d["pile"]].append(dict(d, arrival=arrival, temperature=temperature, owed=Fraction(1, 2)))
                delivered += d["kg"]
        peaks = {name: peak(layers) for name, layers in stacks.items() if layers}
        waiting = hot_order(peaks, piles, [d for d in deliveries if d["day"] == n], day, warning)
        cuts, needed = [], day["demand"]
        shares = shares_on(recipes, n, day["demand"])

        def room(layer):
            if shares is None:
                return needed
            return shares[share_of(layer, shares)] - fed_to(share_of(layer, shares), shares, cuts)

        while needed and any(stacks.values()):
            while waiting and not (stacks[waiting[0]] and peak(stacks[waiting[0]]) > warning):
                waiting.pop(0)
            hot_pile = waiting[0] if waiting else None
            name, end, remark = next_face(stacks, piles, curves, policy, hot_pile, room, unfinished_stay(cuts, stay))
            layer = stacks[name][0 if end == "bottom" else -1]
            kg = min(needed, layer["kg"], needed if remark else room(layer))
            cuts.append(((name, end, remark), dict(layer, kg=kg)))
            needed, used, layer["kg"] = needed - kg, used + kg, layer["kg"] - kg
            stacks[name] = [layer for layer in stacks[name] if layer["kg"]]
        stored = sum(mass(layers) for layers in stacks.values())
        logs.append(dict(
            day=n, demand=day["demand"], peaks=peaks, cuts=cuts, short=needed, shares=shares,
            stacks=copy.deepcopy(stacks), books=[delivered, stored, used, decayed],
        ))
    return logs


def mass(layers):
    return sum(layer["kg"] for layer in layers)


def tonnes(kg):
    return f"{kg // 1000:,}.{kg % 1000:03}"


def tenths(temperature):
    return math.ceil(Fraction(temperature, 100))


def degrees(temperature):
    return f"{tenths(temperature) / 10:.1f} °C"


def layer_line(layer):
    return f"{layer['name']} of {date(layer['day'])} {layer['species']} {tonnes(layer['kg'])} t {degrees(layer['temperature'])}"


def balance_line(log):
    return "So far: {} t delivered = {} stored + {} used + {} decayed".format(*map(tonnes, log["books"]))


def settings(warning, stay):
    return f"with a warning over {degrees(warning)}" + (f" and a stay of {tonnes(stay)} t" if stay else "")


def orders_lines(logs, deliveries, policy, warning, stay):
    yield f"Digging orders under the {policy} policy, {settings(warning, stay)}"
    for log in logs:
        yield f"{date(log['day'])}: the mill needs {tonnes(log['demand'])} t"
        for name, temperature in log["peaks"].items():
            if temperature > warning:
                fresh = mass(d for d in deliveries if (d["day"], d["pile"]) == (log["day"], name))
                stacked = f", and today's deliveries put {tonnes(fresh)} t on it" if fresh else ""
                yield f"HOT: {name} is at {degrees(temperature)}{stacked}"
        for number, ((name, end, remark), cuts) in enumerate(itertools.groupby(log["cuts"], lambda cut: cut[0]), 1):
            chips = [layer for _, layer in cuts]
            yield f"{number}. Dig {tonnes(mass(chips))} t from the {end} of {name}{remark}"
            yield from map(layer_line, chips)
        if log["shares"] and log["demand"]:
            blend = [(share, fed_to(share, log["shares"], log["cuts"]), asked) for share, asked in log["shares"].items()]
            shown = [(share, fed, asked) for share, fed, asked in blend if share != "others" or fed or asked]
            yield "Blend: " + ", ".join(f"{share} {tonnes(fed)} of {tonnes(asked)} t" for share, fed, asked in shown)
            if off_recipe(log):
                yield f"OFF RECIPE by {tonnes(off_recipe(log))} t"
        if log["short"]:
            yield f"SHORT by {tonnes(log['short'])} t: the yard is empty"
    yield balance_line(logs[-1])


def piles_lines(log, piles, policy, warning, stay):
    yield f"Piles after the digging on {date(log['day'])}, under the {policy} policy, {settings(warning, stay)}"
    for name, layers in log["stacks"].items():
        reach = "either end" if piles[name]["ends"] == "both" else "the " + piles[name]["ends"]
        if layers:
            flag = " (HOT)" if peak(layers) > warning else ""
            yield f"{name}, dug from {reach}: {tonnes(mass(layers))} t, at up to {degrees(peak(layers))}{flag}"
            yield from map(layer_line, reversed(layers))
        else:
            yield f"{name}, dug from {reach}: empty"
    yield balance_line(log)


def readings(logs):
    return [temperature for log in logs for temperature in log["peaks"].values()]


def excesses(logs, warning):
    return [temperature - warning for temperature in readings(logs) if temperature > warning]


def recommended(runs, warning):
    return min(POLICIES, key=lambda policy: (tenths(sum(excesses(runs[policy], warning))), runs[policy][-1]["books"][3]))


def comparison_lines(runs, last_day, warning, stay, has_recipes):
    yield f"Reclaim policies from {date(0)} to {date(last_day)}, {settings(warning, stay)}"
    yield "policy fiber lost, t of delivered peak hot pile-days degree-days mill short, t" + (" off recipe, t" if has_recipes else "")
    for policy, logs in runs.items():
        delivered, _, _, decayed = logs[-1]["books"]
        # No rule says how an exact half, such as 0.015%, is rounded. It falls as floats of tonnes do.
        share_and_peak = f"{100 * (decayed / 1000) / (delivered / 1000):.2f}% {degrees(max(readings(logs)))}" if delivered else "- -"
        over = excesses(logs, warning)
        short = sum(log["short"] for log in logs)
        off = f" {tonnes(sum(map(off_recipe, logs)))}" if has_recipes else ""
        yield f"{policy} {tonnes(decayed)} {share_and_peak} {len(over)} {tenths(sum(over)) / 10:,.1f} {tonnes(short)}{off}"
    yield "policy delivered, t = stored + used + decayed"
    for policy, logs in runs.items():
        yield " ".join([policy, *map(tonnes, logs[-1]["books"])])
    yield f"Recommended: {recommended(runs, warning)} (fewest degree-days over the warning, then least fiber lost)"


def note_lines(warning):
    """Works out the notes from the files in this folder."""
    def read(name):
        with open(name + ".csv") as sheet:
            return [dict(row, at=f"{name}.csv: line {line}") for line, row in enumerate(csv.DictReader(sheet), 2)]

    rates, deliveries = read("decay"), read("deliveries")
    delivered = {d["species"] for d in deliveries}
    for row in rates:
        is_first = row is next(other for other in rates if other["species"] == row["species"])
        if is_first and row["species"] not in delivered:
            yield f"{row['at']}: note: no delivery is of the species {row['species']}"
    for row in rates:
        highest = max(int(other["temp_c"]) for other in rates if other["species"] == row["species"])
        if row["species"] in delivered and int(row["temp_c"]) == highest and highest * 1000 < warning:
            yield f"{row['at']}: note: the rates for {row['species']} stop below the warning"
    weather = {row["date"] for row in read("weather")}
    for d in [d for d in deliveries if d["date"] < str(START) and d["date"] in weather][:1]:
        yield f"{d['at']}: note: {d['delivery']} is opening stock, but weather.csv has its day: were days deleted from demand.csv?"
    for d in deliveries:
        if d["date"] < str(date(-180)):
            yield f"{d['at']}: note: {d['delivery']} is opening stock from over 180 days before the plan: is its year right?"
    if not os.path.exists("recipe.csv"):
        for name in sorted(os.listdir(b".")):
            if name.lower().startswith(b"recipe"):
                yield f"{name.decode()}: note: this isn't read, since a recipe must be named recipe.csv"


def check_notes(seed):
    """Draws a yard that has several slips at once, with its rows in any order."""
    rng = random.Random(seed)
    piles = {"P": dict(ends="both", area=100, venting=3)}
    curves = {name: {t: 1 for t in rng.sample([-5, 20, 54, 55, 56, 60], rng.randint(1, 3))} for name in ["fir", "oak", "ash", "elm"]}
    days = [dict(air=20, demand=1000)] * 3
    dated = [-400, -181, -180, -2, -1, 0, 2]
    deliveries = [
        dict(name=f"D{n}", day=rng.choice(dated), species=rng.choice(list(curves)), pile="P", kg=rng.choice([0, 5000]), celsius=20)
        for n in range(rng.randint(0, 8))
    ]
    write_sheets(piles, curves, days, deliveries, rng.choice([[], [], [(0, "fir", 5000)]]))
    with open("decay.csv") as sheet:
        header, *rows = sheet
    with open("decay.csv", "w") as sheet:
        sheet.writelines([header, *rng.sample(rows, len(rows))])
    with open("weather.csv", "a") as sheet:
        sheet.writelines(f"{date(day)},20\n" for day in dated if day < 0 and rng.random() < 0.4)
    others = rng.sample(["RECIPES.txt", "Recipe 2.csv", "recipe.csv.bak", "recipe_old", "my recipe.csv"], rng.randint(0, 3))
    for name in others:
        os.symlink("nowhere", name)

    warning = rng.choice([-5_000, 55_000, 55_100, 60_000])
    notes = [f"chippile: {note}" for note in note_lines(warning)]
    for command in ["compare", "orders", f"orders --date {date(0)}", f"piles --date {date(1)}"]:
        printed = run(command, warning).stderr.splitlines()
        assert printed == notes, f"seed {seed}, {command}:\nprinted: {printed}\n  model: {notes}"
    for name in others:
        os.remove(name)


def run(command, warning, stay=0):
    arguments = [os.environ["PROGRAM"], *command.split(), "."]
    if warning != USUAL_WARNING:
        arguments += ["--warning", str(warning / 1000)]
    if stay:
        arguments += ["--stay", str(stay / 1000)]
    return subprocess.run(arguments, check=True, capture_output=True, encoding="utf-8")


def check(seed, draw_yard, scale, warning, has_recipes=False, stay=0):
    rng = random.Random(seed)
    yard = piles, curves, days, deliveries = draw_yard(rng, scale)
    recipes = random_recipes(rng, curves, days) if has_recipes else []
    write_sheets(*yard, recipes)
    notes = [f"chippile: {note}" for note in note_lines(warning)]

    def expect(command, lines):
        outcome = run(command, warning, stay)
        assert outcome.stderr.splitlines() == notes, f"seed {seed}, {command}:\nprinted: {outcome.stderr}\n  model: {notes}"
        printed = [" ".join(line.split()) for line in outcome.stdout.splitlines() if line]
        for found, expected in itertools.zip_longest(printed, lines):
            assert found == expected, f"seed {seed}, {command}:\nprinted: {found}\n  model: {expected}"

    runs = {policy: simulate(*yard, recipes, policy, warning, stay) for policy in POLICIES}
    expect("compare", comparison_lines(runs, len(days) - 1, warning, stay, has_recipes))
    best = recommended(runs, warning)
    for policy, option in [(best, ""), *((policy, f"--policy {policy}") for policy in POLICIES)]:
        logs = runs[policy]
        expect(f"orders {option}", orders_lines(logs, deliveries, policy, warning, stay))
        expect(f"piles {option}", piles_lines(logs[-1], piles, policy, warning, stay))
        log = rng.choice(logs)
        expect(f"orders {option} --date {date(log['day'])}", orders_lines([log], deliveries, policy, warning, stay))
        expect(f"piles {option} --date {date(log['day'])}", piles_lines(log, piles, policy, warning, stay))


for seed in range(40):
    check(seed, random_yard, 1, USUAL_WARNING)
for seed in range(40, 64):
    check(seed, random_yard, [1, 40, 1000][seed % 3], [-4_500, 20_000, 41_300, 60_000][seed % 4])
for seed in range(64, 88):
    check(seed, crowded_yard, 1, USUAL_WARNING)
for seed in range(88, 128):
    check(seed, mixed_yard, 1, USUAL_WARNING, has_recipes=True)
for seed in range(128, 148):
    check(seed, random_yard, [1, 1000][seed % 2], USUAL_WARNING, has_recipes=True)

# The crowded and the mixed yards have layers that often come to just these stays.
for seed in range(148, 160):
    check(seed, random_yard, 1, USUAL_WARNING, has_recipes=seed % 2, stay=[30, 200_000, 1_000_000_000][seed % 3])
for seed in range(160, 172):
    check(seed, crowded_yard, 1, [USUAL_WARNING, 60_000][seed % 2], stay=[20_000, 20_001, 40_000][seed % 3])
for seed in range(172, 208):
    check(seed, mixed_yard, 1, USUAL_WARNING, has_recipes=seed % 3, stay=[20_000, 20_001, 40_000, 100_000][seed % 4])

for seed in range(208, 212):
    check(seed, frozen_yard, 1, USUAL_WARNING)

for seed in range(200):
    check_notes(seed)
