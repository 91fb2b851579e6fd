// The parts of the report, in words for a trainee.
import io
import unicode
import ./entrance { Id }
import ./layout { Layout }
import ./link { Message }
import ./log { Deed, Event, KeptTokens }
import ./plan { Placing }
import ./sections { in_both }
import ./tally { Tally }
import ./trips { Cause, Trip }

pub fn write_rivals(layout: Layout, write: fn([u8]) fails io.Error) {
  write("RIVALS\n")
  plan = layout.plan
  var has_rivals = false
  for earlier in 0..layout.entrances.size {
    for later in plan.rivals_of(earlier).filter(id => id > earlier) {
      Placing { owner, rival } = plan.placing(earlier, later)
      shared = layout.section_names(in_both(plan.reaches[owner], plan.reaches[rival]).list())
      write("{layout.entrances[owner]} and {layout.entrances[rival]} share {shared}\n")
      has_rivals = true
    }
  }

  write(
    if has_rivals {
      "The first of each pair starts with their tokens. A message takes {layout.delay} s.\n"
    } else {
      "No two entrances share a section.\n"
    }
  )
}

pub fn write_timeline(layout: Layout, events: [Event], write: fn([u8]) fails io.Error) {
  last = events.last() else return
  width = "{last.time}".size
  write("\nTIMELINE\n")
  for event in events {
    words = describe(layout, event.deed) else continue
    write("{"{event.time}".pad_start(width)}  {layout.entrances[event.entrance]}: {words}\n")
  }
}

// Returns none when tokens stop being kept, which shows as the message that carries them.
fn describe(layout: Layout, deed: Deed) -> Text? {
  match deed {
    :reached_signal(train) => "{layout.trains[train].name} is at the signal"
    :entered(train) => {
      crossed = layout.section_names(layout.route_of(train).sections.list())
      "{layout.trains[train].name} enters {crossed}"
    }
    :released(train, section) => "{layout.trains[train].name} releases {layout.sections[section]}"
    :cleared(train) => "{layout.trains[train].name} clears"
    :marked(:refreshed) => "has all its precedence tokens, and makes them fresh"
    :marked(:spent) => "spends its precedence tokens"
    :sent(rival, message) => "to {layout.entrances[rival]}: {contents(layout, message)}"
    :keeps(rival, kept) => {
      named = layout.section_names(kept.sections)
      "keeps {named} from {layout.entrances[rival]}: {reason_for(layout, kept)}"
    }
    :stops_keeping(_, _) => none
  }
}

fn contents(layout: Layout, message: Message) -> Text {
  var parts = List<Text>()
  for (verb, sections) in [
    ("gives", message.given()),
    ("yields", message.yielded()),
    ("asks for", message.requests),
  ] {
    if not sections.is_empty() { parts.push("{verb} {layout.section_names(sections)}") }
  }

  if message.passes_precedence { parts.push("passes precedence") }
  if message.requests_precedence { parts.push("asks for precedence") }
  parts.join(", ")
}

pub fn write_trips(layout: Layout, trips: [Trip], write: fn([u8]) fails io.Error) {
  write("\nTRIPS\n")
  if trips.is_empty() { write("There are no trains.\n") }
  for id, trip in trips {
    train = layout.trains[id]
    route = layout.route_of(id)
    waited = if trip.enters == train.arrives {
      "no wait"
    } else {
      "waits {trip.enters - train.arrives} s"
    }

    crossed = layout.section_names(route.sections.list())
    write("{train.name} from {layout.entrances[route.entrance]} over {crossed}: ")
    write("arrives {train.arrives}, enters {trip.enters}, clears {trip.clears} ({waited})\n")

    // No time in this trip is wider than its last, so the causes line up.
    width = "{trip.enters}".size
    for wait in trip.waits {
      span = "{"{wait.from}".pad_start(width)} to {"{wait.until}".pad_start(width)}"
      write("    {span}  {explain(layout, route.entrance, wait.cause)}\n")
    }

    if not trip.releases.is_empty() {
      parts = trip.releases.map(release => "{layout.sections[release.section]} at {release.time}")
      write("    releases {parts.join(", ")}\n")
    }
  }
}

fn explain(layout: Layout, entrance: Id, cause: Cause) -> Text {
  names = layout.entrances[..]
  match cause {
    :behind(train) => "it queues behind {layout.trains[train].name}"
    :following(train, sections) =>
      "it waits for {layout.trains[train].name} to release {layout.section_names(sections)}"
    :asking(rival, sections) =>
      "{names[entrance]} asks {names[rival]} for {layout.section_names(sections)}"
    :yielding(rival, sections) => {
      yielded = layout.section_names(sections)
      "{names[entrance]} lacks precedence, so it yields {yielded} to {names[rival]} and asks again"
    }
    :kept(rival, kept) =>
      "{names[rival]} keeps {layout.section_names(kept.sections)}: {reason_for(layout, kept)}"
    :coming(rival, sections) => "{names[rival]} sends {layout.section_names(sections)}"
  }
}

fn reason_for(layout: Layout, kept: KeptTokens) -> Text {
  train = layout.trains[kept.train].name
  if kept.is_in_use { "in use by {train}" } else { "needed for {train}, which has precedence" }
}

pub fn write_totals(layout: Layout, tallies: [Tally], write: fn([u8]) fails io.Error) {
  var rows: List<List<Text>> = [
    ["entrance", "trips", "delayed", "longest wait", "yields", "messages sent"],
  ]
  for id, counts in tallies { rows.push(row(layout.entrances[id], counts)) }
  total = tally.total(tallies)
  rows.push(row("(all)", total))
  write("\nTOTALS\n")
  write(unicode.format_table(rows, [:left, :right, :right, :right, :right, :right]))
  if total.trips > 0 { write("Messages per trip: {total.messages_per_trip()}\n") }
}

fn row(name: Str, counts: Tally) -> List<Text> {
  [
    name,
    "{counts.trips}",
    "{counts.delayed}",
    "{counts.longest_wait} s",
    "{counts.yields}",
    "{counts.messages}",
  ]
}
