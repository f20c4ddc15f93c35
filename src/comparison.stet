// The report of where the old book and the itineraries disagree, and of the flags that were raised.
import ./outcome { Event, Finding, Outcome }
import ./route { Route }
import ./season { Season }
import ./sightings { Sighting }
import ./timetable { Job }
import ./wording { when }

fn under_way(season: Season, job: Job) -> Text {
  carrier = match job.purpose {
    :trip(_) => "out with {job.name}"
    :run(trailer) => "on {trailer.name} for run {job.name}"
  }

  "{carrier}, due at {wording.stop(season, job.route.to)}"
}

fn title(job: Job) -> Text {
  if job.purpose is :run(_) { "run {job.name}" } else { job.name }
}

fn story(season: Season, seen: Sighting) -> Text {
  var text = match seen.whereabouts {
    :out_on(job) => under_way(season, job)
    :at(landing, none) => "at {season.landings[landing]}"
    :at(landing, some(job)) =>
      "at {season.landings[landing]}, brought by {title(job)} on {when(job.route.to.time)}"
  }

  if seen.needed_for is some(job) {
    text += ", needed for {title(job)} on {when(job.route.from.time)}"
  }

  if seen.repair is some(repair) { text += ", in repair until {when(repair.ready)}" }
  text
}

// Where the canoes would be when this trip starts. Those with the same story share a line.
fn stories(season: Season, trip: Route, sightings: [Sighting]) -> Text {
  if sightings.is_empty() { return "" }
  var groups = Map<Text, List<Size>>()
  for seen in sightings {
    groups.get_or_insert(story(season, seen), []).push(seen.canoe)
  }

  var text = "  On {when(trip.from.time)}:\n"
  for told, canoes in groups {
    text += "    {wording.canoe_names(season, canoes)}: {told}\n"
  }

  text
}

fn put_in(season: Season, trip: Route) -> Text { season.landings[trip.from.landing] }

fn headline(season: Season, event: Event) -> Text {
  match event {
    :only_old(request, counted, possible) => "ONLY THE OLD BOOK accepts {request.party}. "
      + "It counts {counted} free at {put_in(season, request.route)}, "
      + "but {possible} can be promised."
    :only_new(request, counted) => "ONLY THE ITINERARIES accept {request.party}. "
      + "The old book counts {counted} free at {put_in(season, request.route)}, "
      + "but {request.canoes} can be promised."
    :flag(flag, booking) if flag.missing == 0 => "CLEARED: {booking.name} is no longer short."
    :flag(flag, booking) => "FLAGGED: {booking.name} is short {flag.missing} of "
      + "{wording.canoes(booking.need())} at {put_in(season, booking.route)}."
    :check(canoe, job) => "CHECK: {season.boats[canoe].name} is {under_way(season, job)}."
  }
}

fn describe(season: Season, finding: Finding) -> Text {
  claim result.contains(headline(season, finding.event))

  details = match finding.event {
    :only_old(request, _, _) | :only_new(request, _) =>
      stories(season, request.route, finding.sightings)
    :flag(_, booking) => stories(season, booking.route, finding.sightings)
    :check(_, _) => ""
  }

  "  {headline(season, finding.event)}\n{details}"
}

fn summary(outcome: Outcome) -> Text {
  var only_old = List<Text>(), only_new = List<Text>(), short = List<Text>()
  for finding in outcome.findings {
    match finding.event {
      :only_old(request, _, _) => only_old.push(request.party)
      :only_new(request, _) => only_new.push(request.party)
      :flag(_, _) | :check(_, _) => {}
    }
  }

  for index, job in outcome.plan.timetable.jobs {
    if outcome.plan.shortfall(index) > 0 { short.push(job.name) }
  }

  """
    Both accept: {outcome.both_accept}
    Both refuse: {roll_call(outcome.both_refuse)}
    Only the old book accepts: {roll_call(only_old)}
    Only the itineraries accept: {roll_call(only_new)}
    Still flagged: {roll_call(short)}

    """
}

fn roll_call(parties: [Text]) -> Text {
  if parties.is_empty() { "0" } else { "{parties.size} ({parties.join(", ")})" }
}

pub fn report(season: Season, outcome: Outcome) -> Text {
  // No finding is left out.
  claim every finding in outcome.findings { result.contains(headline(season, finding.event)) }

  var text = ""
  lines = outcome.findings.chunks_by(finding => finding.entry.line)
  for line_count, findings in lines {
    invariant every done in lines[..line_count] {
      every finding in done { text.contains(headline(season, finding.event)) }
    }

    text += "line {findings[0].entry.line}: {findings[0].entry.text}\n"
    for count, finding in findings {
      invariant every done in lines[..line_count] {
        every other in done { text.contains(headline(season, other.event)) }
      }

      invariant every done in findings[..count] { text.contains(headline(season, done.event)) }

      text += describe(season, finding)
    }

    text += "\n"
  }

  prove every finding in outcome.findings {
    any findings in lines { findings.has(finding) }
  }

  text + summary(outcome)
}
