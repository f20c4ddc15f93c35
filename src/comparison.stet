// The report of where the old book and the itineraries disagree, and of the flags that were raised.
import ./outcome { Event, Finding, Outcome }
import ./route { Stop }
import ./season { Season }
import ./sightings { Sighting }
import ./timetable { Job }
import ./wording { when }

fn under_way(season: Season, job: Job) -> Text {
  carrier = match job.purpose {
    :trip(_) => "out with {job.name}"
    :run(trailer) => "on {trailer.name} for run {job.name}"
  }

  "{carrier}, due at {wording.stop(season, job.route.to)}"
}

// A canoe that's lying at the right landing can still be spoken for, so that's said too.
fn whereabouts(season: Season, jobs: [Job], seen: Sighting, wanted_at: Stop) -> Text {
  var parts = List<Text>()
  if seen.out_on is some(job) { parts.push(under_way(season, job)) }
  if seen.place is :at(landing) {
    parts.push("at {season.landings[landing]}")
    if seen.came_by is some(leg) {
      parts.push("brought by {title(jobs[leg.job])} on {when(leg.route.to.time)}")
    }

    if landing == wanted_at.landing and seen.repair is none and seen.next is some(leg) {
      parts.push("needed for {title(jobs[leg.job])} on {when(leg.route.from.time)}")
    }
  }

  if seen.repair is some(repair) { parts.push("in repair until {when(repair.ready)}") }
  parts.join(", ")
}

fn title(job: Job) -> Text {
  if job.purpose is :run(_) { "run {job.name}" } else { job.name }
}

fn wanted_at(event: Event) -> Stop {
  match event {
    :only_old(request, _, _) | :only_new(request, _) => request.route.from
    :flag(_, job) | :check(_, job) => job.route.from
  }
}

fn headline(season: Season, event: Event) -> Text {
  landing = season.landings[wanted_at(event).landing]
  match event {
    :only_old(request, counted, possible) => "ONLY THE OLD BOOK accepts {request.party}. "
      + "It counts {counted} free at {landing}, but {possible} can be promised."
    :only_new(request, counted) => "ONLY THE ITINERARIES accept {request.party}. "
      + "The old book counts {counted} free at {landing}, but {request.canoes} can be promised."
    :flag(flag, booking) if flag.missing == 0 => "CLEARED: {booking.name} is no longer short."
    :flag(flag, booking) => "FLAGGED: {booking.name} is short {flag.missing} of "
      + "{wording.canoes(booking.need())} at {landing}."
    :check(canoe, job) => "CHECK: {season.boats[canoe].name} is {under_way(season, job)}."
  }
}

// Canoes with the same story share a line. `jobs` is from the end of the season, so it's only good
// for what no later line changes: their names, and which of them are runs.
fn describe(season: Season, jobs: [Job], finding: Finding) -> Text {
  claim result.contains(headline(season, finding.event))

  start = wanted_at(finding.event)
  var groups = Map<Text, List<Size>>()
  for seen in finding.sightings {
    groups.get_or_insert(whereabouts(season, jobs, seen, start), []).push(seen.canoe)
  }

  var text = "  {headline(season, finding.event)}\n"
  if not groups.is_empty() { text += "  On {when(start.time)}:\n" }
  for story, canoes in groups {
    text += "    {wording.canoe_names(season, canoes)}: {story}\n"
  }

  text
}

fn summary(outcome: Outcome) -> Text {
  var only_old = List<Text>(), only_new = List<Text>(), short = List<Text>()
  for finding in outcome.findings {
    match finding.event {
      :only_old(request, _, _) => only_old.push(request.party)
      :only_new(request, _) => only_new.push(request.party)
      :flag(_, _) | :check(_, _) => {}
    }
  }

  for index, job in outcome.plan.timetable.jobs {
    if outcome.plan.shortfall(index) > 0 { short.push(job.name) }
  }

  """
    Both accept: {outcome.both_accept}
    Both refuse: {roll_call(outcome.both_refuse)}
    Only the old book accepts: {roll_call(only_old)}
    Only the itineraries accept: {roll_call(only_new)}
    Still flagged: {roll_call(short)}

    """
}

fn roll_call(parties: [Text]) -> Text {
  if parties.is_empty() { "0" } else { "{parties.size} ({parties.join(", ")})" }
}

pub fn report(season: Season, outcome: Outcome) -> Text {
  // No finding is left out.
  claim every finding in outcome.findings { result.contains(headline(season, finding.event)) }

  var text = ""
  lines = outcome.findings.chunks_by(finding => finding.entry.line)
  for line_count, findings in lines {
    invariant every done in lines[..line_count] {
      every finding in done { text.contains(headline(season, finding.event)) }
    }

    text += "line {findings[0].entry.line}: {findings[0].entry.text}\n"
    for count, finding in findings {
      invariant every done in lines[..line_count] {
        every other in done { text.contains(headline(season, other.event)) }
      }

      invariant every done in findings[..count] { text.contains(headline(season, done.event)) }

      text += describe(season, outcome.plan.timetable.jobs, finding)
    }

    text += "\n"
  }

  prove every finding in outcome.findings {
    any findings in lines { findings.has(finding) }
  }

  text + summary(outcome)
}
