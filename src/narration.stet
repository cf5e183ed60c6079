// The story of a day: the chatter, the pickups and the arrivals.
import unicode
import ./bird { Response, Voice }
import ./cast { Guest }
import ./chatter { Remark }
import ./diary { Booking }
import ./fittings { Room }
import ./goodbye { Goodbye }
import ./house { DayReport, Departure }
import ./lesson { Coax }
import ./pickup { Reaction }
import ./prose { series, wrap }

pub fn day(report: DayReport) -> List<Text> {
  var lines: List<Text> = ["", "=== Day {report.day}: overheard ==="]
  for room in Room.all {
    remarks = report.remarks.filter(remark => remark.sound.room == room)
    if not remarks.is_empty() { lines.push("In the {room.name}") }
    for remark in remarks { lines += overheard(remark) }
  }

  if report.remarks.is_empty() { lines.push("Not a peep all day.") }
  for departure in report.departures {
    guest = departure.booking.guest
    lines += pickup_scene(departure)
    for goodbye in report.goodbyes[guest] { lines.push(goodbye_line(goodbye, guest)) }
  }

  if not report.forgotten.is_empty() { lines += ["", "Overnight"] }
  for (guest, memory) in report.forgotten {
    lost = if memory.is_own { "forgets a phrase from home:" } else { "drops" }
    lines.push("  {guest.called} {lost} {memory.saying.phrase.quoted()}")
  }

  if report.new_booking is some(booking) {
    caller = booking.guest.owner().name
    lines += ["", "{caller} phones to book {booking.guest.called} in for {dates(booking)}."]
  }

  lines
}

pub fn dates(booking: Booking) -> Text { "days {booking.arrives} to {booking.leaves}" }

// The remark, with what came of it on the same line if there's room.
fn overheard(remark: Remark) -> List<Text> {
  said = "{speaker(remark.sound.voice)}: {remark.sound.saying.phrase.quoted()}"
  line = "  {if is_stray(remark) { "*" } else { " " }} {said}"

  var notes = List<Text>()
  if remark.splice is some(splice) { notes.push("newly spliced at \"{splice.word()}\"") }

  for (guest, response) in remark.responses {
    notes.push("{guest.called} {response_words(guest, response, remark.sound.voice)}")
  }

  if remark.is_mirrored { notes.push("the mirror agrees") }
  if notes.is_empty() { return [line] }

  aside = "({notes.join("; ")})"
  joined = "{line} {aside}"
  if unicode.display_width(joined) <= prose.line_width { [joined] } else { [line] + wrap(aside, 8) }
}

fn speaker(voice: Voice) -> Text {
  match voice {
    :bird(guest) => guest.called
    :lesson(pupil) => "You, to {pupil.called}"
    :radio => "The radio"
  }
}

fn is_stray(remark: Remark) -> Bool {
  remark.sound.voice is :bird(guest)
    and not guest.vocabulary().any(own => own.sounds_like(remark.sound.saying.phrase))
}

fn response_words(listener: Guest, response: Response, voice: Voice) -> Text {
  match response {
    :turns(coax) if coax.earns_peanut => "turns {change(coax)}; {listener.called} earns a peanut"
    :turns(coax) => "turns {change(coax)}"
    _ if voice == :lesson(listener) => "earns a peanut"
    :copies => "COPIES it"
    :echoes => "says it back"
    :applauds => match listener.manner {
      :rowdy => "cackles"
      :grand => "bows"
      :sweet => "coos"
      :gloomy => "sighs"
    }
  }
}

pub fn change(coax: Coax) -> Text { "{coax.stray().quoted()} into {coax.turned.quoted()}" }

fn pickup_scene(departure: Departure) -> List<Text> {
  guest = departure.booking.guest
  owner = guest.owner().name
  verdict = departure.verdict
  manner = if departure.was_sulking { "is sulking" } else { "puffs up" }
  var lines: List<Text> = ["", "--- {owner} comes for {guest.called}, who {manner} ---"]
  for turn, (said, reaction) in verdict.reactions {
    lines.push("    {guest.called}: {said.quoted()}")
    lines.push("        {owner} {reaction_words(reaction, turn)}")
  }

  if verdict.reactions.is_empty() { lines.push("    {guest.called} says nothing at all.") }
  for own in verdict.missed { lines.push("  {owner} waits in vain for {own.quoted()}") }
  farewell = if diary.would_return(verdict.stars) { "would book again" } else { "won't be back" }
  stars = verdict.stars.with_noun("star", "stars")
  lines + ["  {stars}. {owner} pays £{departure.fee()}, tips £{verdict.tip} and {farewell}."]
}

fn reaction_words(reaction: Reaction, turn: Size) -> Text {
  match reaction {
    :familiar => ["beams.", "nods fondly.", "mouths along.", "wipes away a tear."][turn % 4]
    :delighted => "claps. That's just what was asked for!"
    :puzzled => ["frowns.", "gives you a long look.", "asks where that came from."][turn % 3]
    :scandalized(word) => "turns purple at the word \"{word}\"."
  }
}

fn goodbye_line(goodbye: Goodbye, idol: Guest) -> Text {
  admirer = goodbye.admirer.called
  call = goodbye.call else return "    {admirer} watches {idol.called} go."
  "    {admirer} calls after {idol.called}: {call.quoted()}"
}

pub fn arrival(booking: Booking) -> List<Text> {
  guest = booking.guest
  owner = guest.owner()
  opening = "{owner.name}, the {owner.trade}, leaves {guest.called} the {guest.species}"
  wrap("{opening} until day {booking.leaves}.")
    + guest.vocabulary().map(own => "    {own.quoted()}")
    + owner_notes(booking)
}

pub fn owner_notes(booking: Booking) -> List<Text> {
  expected = booking.expectations()
  var notes = "Can't abide {series(expected.sore_words.map(word => "\"{word}\""), "or")}."
  if expected.wish is some(word) { notes += " Would love one new phrase with \"{word}\" in it." }
  wrap(notes, 2)
}
