"""Works out how many canoes a refused party could have had. It shares no code with the planner."""
from collections import Counter, defaultdict
from math import inf


def room_to_reroute(season, legs, jobs, stops):
    """Maps each two stops to how many more canoes could go from the first to the second.

    Taking a canoe off a wait or a trailer counts as sending it the other way. No party gives one up.
    """
    room, change, loads = defaultdict(Counter), Counter(dict.fromkeys(stops, 0)), Counter()
    for canoe, its_legs in legs.items():
        gone = [leg for leg in its_legs if leg.start < season.now]
        place, landed = (gone[-1].destination, gone[-1].end) if gone else (season.homes[canoe], "")
        change[place, max(season.now, landed, *(end for _, end in season.repairs[canoe]))] += 1
        loads.update(leg.job for leg in its_legs)

    for job in jobs:
        start, end = tuple(season.routes[job][:2]), tuple(season.routes[job][2:])
        if start[1] >= season.now:
            change[start] -= loads[job]
            change[end] += loads[job]
            room[start][end] += season.room[job] - loads[job]
            room[end][start] += loads[job] * (job in season.trailers)

    for landing in {place for place, _ in change}:
        here, waiting = sorted(stop for stop in change if stop[0] == landing), 0
        for stop, following in zip(here, here[1:] + ["the end of the season"]):
            waiting += change[stop]
            room[stop][following] = inf
            room[following][stop] += waiting
    return room


def most_canoes(season, legs, jobs, party):
    """`jobs` are the runs and the accepted bookings, and `legs` says which canoes are on them."""
    start, end = tuple(season.routes[party][:2]), tuple(season.routes[party][2:])
    room = room_to_reroute(season, legs, jobs, [start, end])

    # The party can have one more canoe if the rest can be rerouted from its end round to its start.
    for served in range(season.room[party]):
        came_from, reached = {end: None}, [end]
        for stop in reached:
            for following, spare in room[stop].items():
                if spare > 0 and following not in came_from:
                    came_from[following] = stop
                    reached.append(following)
        if start not in came_from:
            return served
        stop = start
        while stop != end:
            room[came_from[stop]][stop] -= 1
            room[stop][came_from[stop]] += 1
            stop = came_from[stop]
    return season.room[party]
