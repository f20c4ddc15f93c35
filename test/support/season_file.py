"""Reads a made-up summer's lines."""
from collections import defaultdict


def route(words):
    """Reads `LANDING DATE TIME to LANDING DATE TIME`."""
    return [words[0], f"{words[1]} {words[2]}", words[4], f"{words[5]} {words[6]}"]


class Season:
    """What the file asks for, and what a plain recount of each day would accept."""

    def __init__(self, lines):
        self.homes, self.capacities, self.routes, self.room = {}, {}, {}, {}
        self.parties, self.counted, self.canceled = [], set(), set()
        self.repairs, self.free, self.trailers = defaultdict(list), {}, {}
        self.landings, self.keeps, self.no_smaller = [], [], set()
        for line, (keyword, *words) in enumerate(map(str.split, lines), 1):
            name = words[0]
            if keyword == "landing":
                self.landings.append(name)
                self.homes.update({canoe: name for canoe in words[1:]})
            elif keyword == "trailer":
                self.capacities[name] = int(words[1])
            elif keyword == "on":
                now = self.now = " ".join(words)
            elif keyword == "run":
                self.routes[name], self.room[name] = route(words[2:]), self.capacities[words[1]]
                self.trailers[name] = words[1]
            elif keyword == "hitch":
                if self.capacities[words[1]] >= self.room[name]:
                    self.no_smaller.add(line)
                self.trailers[name], self.room[name] = words[1], self.capacities[words[1]]
            elif keyword == "book":
                self.routes[name], self.room[name] = route(words[2:]), int(words[1])
                self.parties.append(name)
                self.free[name] = self.free_by_count(*self.routes[name])
                if self.free[name] >= self.room[name]:
                    self.counted.add(name)
            elif keyword == "cancel":
                self.canceled.add(name)
            elif keyword == "return":
                self.routes[name][2:] = [words[1], f"{words[2]} {words[3]}"]
            elif keyword == "keep":
                self.keeps.append((name, int(words[1]), " ".join(words[2:4]), " ".join(words[5:])))
            elif keyword == "repair":
                repairs = self.repairs[name]
                start = repairs.pop()[0] if repairs and now < repairs[-1][1] else now
                repairs.append((start, f"{words[2]} {words[3]}"))

    def free_by_count(self, landing, start, _, end):
        canoes = [canoe for canoe, home in self.homes.items() if home == landing]
        trips = [
            (self.routes[party][1][:10], self.routes[party][3][:10], self.room[party])
            for party in self.counted - self.canceled
            if self.routes[party][0] == landing
        ]

        def taken(day):
            mending = sum(any(a[:10] <= day <= b[:10] for a, b in self.repairs[canoe]) for canoe in canoes)
            return mending + sum(count for first, last, count in trips if first <= day <= last)

        # The count only drops on a day when a trip starts, since every repair has begun by now.
        days = {start[:10]} | {first for first, _, _ in trips if start[:10] <= first <= end[:10]}
        return len(canoes) - max(map(taken, days))

    def jobs_gone(self):
        """The bookings and runs whose time to leave has passed, canceled or not."""
        return [job for job, (_, start, _, _) in self.routes.items() if start < self.now]

    def promised(self, findings):
        """The parties that the itineraries accepted, going by the report, and that didn't cancel."""
        disputed = {finding.party for finding in findings if finding.kind in ("old", "new")}
        return {party for party in self.parties if (party in self.counted) != (party in disputed)} - self.canceled
