"""Makes up a summer of changes, for the scripts in this folder."""
import random
from datetime import datetime, timedelta

OPENING = datetime(2027, 5, 24)
DAYS = 105


def when(moment):
    return moment.strftime("%Y-%m-%d %H:%M")


def summer(seed, landings, canoes, trailers, bookings):
    """Returns the lines of a season file. Most bookings are made in the spring."""
    rng = random.Random(seed)
    places = [f"Lake{n}" for n in range(landings)]
    boats = [f"K{n}" for n in range(canoes)]
    lines = [f"landing {place} {' '.join(boats[n::landings])}" for n, place in enumerate(places)]
    spring = OPENING - timedelta(days=100)
    changes = []

    def hours(low, high):
        return timedelta(hours=rng.randint(low, high))

    for trailer in range(trailers):
        lines.append(f"trailer T{trailer} {rng.randint(4, 10)}")
        for day in range(DAYS):
            far = rng.choice(places[1:])
            for leg, (here, there) in enumerate([(places[0], far), (far, places[0])]):
                name = f"T{trailer}-{day}-{leg}"
                start = OPENING + timedelta(days=day, hours=6 + 2 * leg)
                end = start + timedelta(minutes=90)
                changes.append((spring, f"run {name} T{trailer} {here} {when(start)} to {there} {when(end)}"))
                if rng.random() < 0.02:
                    changes.append((start - hours(0, 48), f"cancel {name}"))

    for party in range(bookings):
        name = f"P{party}"
        day = OPENING + timedelta(days=rng.randrange(DAYS))
        start = day + hours(7, 12)
        end = day + timedelta(days=rng.randint(0, 6)) + hours(13, 19)
        put_in = rng.choice(places)
        take_out = rng.choice(places) if rng.random() < 0.4 else put_in
        made = spring + hours(1, 2300) if rng.random() < 0.7 else start - hours(0, 200)
        route = f"{put_in} {when(start)} to {take_out} {when(end)}"
        changes.append((made, f"book {name} {rng.randint(1, 4)} {route}"))
        luck = rng.random()
        if luck < 0.08:
            changes.append((max(made, start - hours(0, 400)), f"cancel {name}"))
        elif luck < 0.2:
            landing = rng.choice(places) if rng.random() < 0.2 else take_out
            changes.append((end + hours(0, 20), f"return {name} {landing} {when(end + hours(1, 60))}"))
            if luck < 0.12:  # It was a false alarm, which is only put right days later.
                changes.append((end + timedelta(days=3), f"return {name} {take_out} {when(end)}"))

    for _ in range(canoes // 2):
        reported = OPENING + hours(0, 24 * DAYS)
        changes.append((reported, f"repair {rng.choice(boats)} until {when(reported + hours(2, 200))}"))

    for moment, line in sorted(changes, key=lambda change: change[0]):
        lines += [f"on {when(moment)}", line]
    return lines


def lines_of(keyword, lines):
    """Maps the index of each line of this kind to its words after the keyword."""
    return {index: words for index, (first, *words) in enumerate(map(str.split, lines)) if first == keyword}


def spliced(lines, added):
    """Puts each `(index, line)` in `added` below the line at that index, keeping their order."""
    return [line for _, line in sorted([*enumerate(lines), *added], key=lambda pair: pair[0])]


def until(lines, day):
    """The file as it stood on this day of the summer."""
    clock = f"on {when(OPENING + timedelta(days=day))}"
    return lines[: next(index for index in lines_of("on", lines) if lines[index] > clock)] + [clock]


def written_up_late(lines):
    """The same summer, with no return entered until its end."""
    return sorted(lines, key=lambda line: line.startswith("return "))


def stocked(lines, seed, more=0):
    """The same summer, with a keep at every landing from its first day, and `more` as it goes on."""
    rng = random.Random(seed)
    fleet = {place: len(canoes) for place, *canoes in lines_of("landing", lines).values()}
    clocks = list(lines_of("on", lines))
    whole_summer = f"{when(OPENING)} to {when(OPENING + timedelta(days=DAYS))}"
    added = [(clocks[0], f"keep {place} {rng.randint(1, canoes)} {whole_summer}") for place, canoes in fleet.items()]
    for index in rng.choices(clocks, k=more):
        place = rng.choice(list(fleet))
        start = max(OPENING, datetime.fromisoformat(lines[index][3:])) + timedelta(hours=rng.randint(0, 1000))
        span = f"{when(start)} to {when(start + timedelta(hours=rng.randint(1, 500)))}"
        added.append((index, f"keep {place} {rng.randint(0, 2 * fleet[place])} {span}"))
    return spliced(lines, added)


def spare_trailers(lines, prefix, capacity):
    """A spare for each trailer, to be spliced in below it."""
    return [(index, f"trailer {prefix}{name} {capacity}") for index, (name, _) in lines_of("trailer", lines).items()]


def with_flats(lines, seed, flats):
    """The same summer, with `flats` hitch lines. Each trailer gets a small spare and a large one."""
    rng = random.Random(seed)
    clocks = list(lines_of("on", lines))
    canceled = {words[0] for words in lines_of("cancel", lines).values()}
    runs = [(index, words) for index, words in lines_of("run", lines).items() if words[0] not in canceled]
    added = spare_trailers(lines, "Small", 1) + spare_trailers(lines, "Large", 12)
    for entered, (run, trailer, _, day, time, *_) in rng.choices(runs, k=flats):
        start = datetime.fromisoformat(f"{day} {time}")
        heard = f"on {when(start + timedelta(hours=rng.randint(-300, 48)))}"
        clock = max(index for index in clocks if lines[index] <= heard)
        # What has already left stays as it was. `with_breakdowns` upsets it.
        has_left = lines[clock] > f"on {when(start)}"
        spare = "Large" if has_left else rng.choice(["Small", "Small", "Large", ""])
        added.append((max(clock, entered), f"hitch {run} {spare}{trailer}"))
    return spliced(lines, added)


def with_breakdowns(lines, seed, count):
    """The same summer, but `count` runs turn out not to have gone, or to have gone with a cart."""
    rng = random.Random(seed)
    clocks = list(lines_of("on", lines))
    changed = {words[0] for keyword in ("cancel", "hitch") for words in lines_of(keyword, lines).values()}
    runs = [words for words in lines_of("run", lines).values() if words[0] not in changed]
    added = spare_trailers(lines, "Cart", 1)
    for run, trailer, _, day, time, *_ in rng.sample(runs, count):
        heard = datetime.fromisoformat(f"{day} {time}") + timedelta(hours=rng.choice([1, 12, 12, 400]))
        clock = next((index for index in clocks if lines[index] >= f"on {when(heard)}"), clocks[-1])
        added.append((clock, rng.choice([f"cancel {run}", f"hitch {run} Cart{trailer}"])))
    return spliced(lines, added)
