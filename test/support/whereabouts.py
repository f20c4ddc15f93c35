"""Checks where `compare` says that the needed canoes would be, and how many can be promised.

A finding is about the plan as it stood after its line. So this cuts the file off there, reads the
audited itineraries for that much of it, and works out for itself what the finding should say.
"""
from .most_canoes import most_canoes
from .reports import follow_canoes, read_report
from .season_file import Season


def under_way(season, leg):
    trailer = season.trailers.get(leg.job)
    carrier = f"on {trailer} for run {leg.job}" if trailer else f"out with {leg.job}"
    return f"{carrier}, due at {leg.destination} {leg.end}"


def story(season, canoe, legs, landing, time):
    """Where the canoe is at this time, for a party that wants it at this landing."""

    def title(job):
        return f"run {job}" if job in season.trailers else job

    mending = [f"in repair until {end}" for start, end in season.repairs[canoe] if start <= time < end]
    for leg in legs:
        if leg.start <= time < leg.end:
            return ", ".join([under_way(season, leg), *mending])

    earlier, later = [leg for leg in legs if leg.end <= time], [leg for leg in legs if leg.start > time]
    place = earlier[-1].destination if earlier else season.homes[canoe]
    parts = [f"at {place}"]
    if earlier:
        parts.append(f"brought by {title(earlier[-1].job)} on {earlier[-1].end}")
    if later and place == landing and not mending:
        parts.append(f"needed for {title(later[0].job)} on {later[0].start}")
    return ", ".join(parts + mending)


def expected_stories(season, legs, finding, earlier_lines):
    """The canoes that NOTES.md says a finding shows, each with its story."""
    landing, time = season.routes[finding.party][:2]
    stories = {canoe: story(season, canoe, legs[canoe], landing, time) for canoe in legs}
    has = [canoe for canoe in legs if any(leg.job == finding.party for leg in legs[canoe])]
    if finding.kind == "old":
        assert not has, finding
        return {
            canoe: told
            for canoe, told in stories.items()
            if season.homes[canoe] == landing or told.split(",")[0] == f"at {landing}"
        }

    if finding.kind == "new":
        assert len(has) == finding.number, finding
        return {
            canoe: story(season, canoe, [leg for leg in legs[canoe] if leg.start < time], landing, time)
            for canoe in has
        }

    assert len(has) == season.room[finding.party] - finding.number, finding
    had = follow_canoes(Season(earlier_lines), earlier_lines)[1][finding.party]
    return {canoe: stories[canoe] for canoe in had if canoe not in has and len(has) < len(had)}


def could_have_had(season, legs, findings, party):
    jobs = season.promised(findings) | (season.trailers.keys() - season.canceled)
    return most_canoes(season, legs, jobs, party)


def check_refusal(lines, findings, party):
    """A party that both sides refuse has no finding to check, but it mustn't be one that could go."""
    line = next(number for number, text in enumerate(lines, 1) if text.startswith(f"book {party} "))
    season = Season(lines[:line])
    legs, _ = follow_canoes(season, lines[:line])
    assert could_have_had(season, legs, findings, party) < season.room[party], party


def check_finding(lines, findings, finding):
    so_far = lines[: finding.line]
    season = Season(so_far)
    legs, _ = follow_canoes(season, so_far)
    if finding.kind == "old":
        assert finding.number == could_have_had(season, legs, findings, finding.party), finding

    groups = {}
    for canoe, told in expected_stories(season, legs, finding, so_far[:-1]).items():
        groups.setdefault(told, []).append(canoe)
    heading = [f"  On {season.routes[finding.party][1]}:"] if groups else []
    expected = heading + [f"    {' '.join(canoes)}: {told}" for told, canoes in groups.items()]
    assert finding.details == expected, (finding, expected)


def check_repair(lines, findings, line):
    """A repair gets a CHECK just if the itineraries have its canoe out."""
    season, canoe = Season(lines[:line]), lines[line - 1].split()[1]
    legs = follow_canoes(season, lines[:line])[0][canoe]
    expected = [f"  CHECK: {canoe} is {under_way(season, leg)}." for leg in legs if leg.start < season.now < leg.end]
    assert [each.headline for each in findings if each.line == line and each.kind == "check"] == expected, line


def look_back(lines, every=1):
    """Checks one in `every` of each kind of finding, and returns those. Each takes a run or two.

    It also checks some of the bookings that both sides refuse, and of the repairs.
    """
    findings, _ = read_report(lines)
    checked = []
    for kind in "old", "new", "flag":
        checked += [finding for finding in findings if finding.kind == kind][every // 2 :: every]
    for finding in checked:
        check_finding(lines, findings, finding)

    season = Season(lines)
    accepted = season.counted | {finding.party for finding in findings}
    refused = [party for party in season.parties if party not in accepted]
    for party in refused[every // 2 :: 4 * every]:
        check_refusal(lines, findings, party)

    repairs = [line for line, text in enumerate(lines, 1) if text.startswith("repair ")]
    for line in repairs[every // 2 :: every]:
        check_repair(lines, findings, line)
    return checked
