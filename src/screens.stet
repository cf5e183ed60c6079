// What the keeper can look at.
import unicode
import ./bird { Bird, days_to_admire }
import ./chatter
import ./diary
import ./fittings { Cage, cage_count, room_of }
import ./house { House }
import ./mind { Step }
import ./narration
import ./pickup { Reaction }
import ./prose { series, tenths, wrap }

// At this mood, one bad day can start a sulk.
const glum = 5

pub fn morning(house: House) -> List<Text> {
  var lines: List<Text> = ["", "=== Day {house.day} of {diary.last_day}: morning ==="]
  for booking in house.diary.bookings {
    if booking.arrives == house.day { lines += narration.arrival(booking) + [""] }
  }

  lines
    + house_screen(house)
    + ["What now? (\"next\" plays the day, and \"help\" lists the commands.)"]
}

pub fn house_screen(house: House) -> List<Text> {
  var rows: List<List<Text>> = [["Cage", "Bird", "Leaves", "Firm", "Strays", "Notes", "Admires"]]
  for cage in 1..=cage_count { rows.push(cage_row(house, cage)) }

  lessons = house.lessons_left().with_noun("lesson", "lessons")
  summary = "Reputation {tenths(house.diary.reputation)} stars, takings £{house.takings()}"
  table_lines(fit_to_screen(rows)) + ["{summary}, {lessons} left today."]
}

// The last column has the width that the others leave, and what doesn't fit there goes on in rows
// of its own. This counts a byte as a column, since the table of cages is all ASCII.
fn fit_to_screen(take rows: List<List<Text>>) -> List<List<Text>> {
  last = rows[0].size - 1
  var widths = List.filled(last, 0)
  for row in rows {
    for at, cell in row.first_items(last) { widths[at] = max(widths[at], cell.size) }
  }

  width_left = prose.line_width - widths.sum(width => width + column_gap)
  var fitted = List<List<Text>>()
  for row in take rows {
    if row.size > last and row[last].size > width_left {
      pieces = prose.fill(row[last], width_left)
      fitted.push(row[..last] + [pieces[0]])
      for piece in pieces[1..] { fitted.push(List.filled(last, "") + [piece]) }
    } else {
      fitted.push(row)
    }
  }

  fitted
}

fn cage_row(house: House, cage: Cage) -> List<Text> {
  place = "{cage} {room_of(cage).name}"
  bird = house.bird_in(cage) else return [place, "-"]
  leaves = house.booking(bird).leaves
  firm = bird.mind.memories.count(memory => memory.is_own and memory.strength >= mind.firm)

  var notes = List<Text>()
  if bird.is_covered { notes.push("covered") }
  if bird.toy is some(toy) { notes.push(toy.name) }
  if bird.lesson is not none { notes.push("lesson") }
  if bird.mood <= glum { notes.push(mood_word(bird)) }

  company = chatter.company_of(bird, house.birds)
  idols = bird.idols_among(house.birds)

  [
    place,
    bird.guest.called,
    if leaves == house.day { "TONIGHT" } else { "day {leaves}" },
    "{firm}/{bird.mind.arrived_with.size}",
    "{bird.mind.strays().size}",
    notes.join(" "),
    idols.map(idol => "{idol.called}{if company.has(idol) { "!" } else { "" }}").join(" "),
  ]
}

// `unicode.format_table` puts this many spaces between columns.
const column_gap = 2

fn table_lines(rows: [List<Text>]) -> List<Text> {
  unicode.format_table(rows, []).lines().map(line => copy line)
}

pub fn placement(bird: Bird) -> Text {
  var line = "{bird.guest.called} is in cage {bird.cage} in the {bird.room().name}"
  if bird.is_covered { line += ", covered" }
  if bird.toy is some(toy) { line += ", with the {toy.name}" }
  "{line}."
}

// All that the keeper has arranged for a bird.
pub fn setup(house: House, bird: Bird) -> List<Text> {
  lesson = bird.lesson else return [placement(bird)]
  var lines: List<Text> = [placement(bird), "  Today's lesson: {lesson.said().quoted()}"]
  if lesson is :coax(coax) { lines.push("  It will turn {narration.change(coax)}") }

  reaction = pickup.foresee(house.booking(bird).expectations(), lesson.learned())
  lines + ["  {bird.guest.owner().name} would {forecast(reaction)}."]
}

fn forecast(reaction: Reaction) -> Text {
  match reaction {
    :familiar => "know it from home"
    :delighted => "love it"
    :puzzled => "count it as a stray"
    :scandalized(word) => "turn purple at \"{word}\""
  }
}

fn mood_word(bird: Bird) -> Text {
  if bird.is_sulking() { "SULKING" } else if bird.mood <= glum { "glum" } else { "chirpy" }
}

pub fn look_screen(house: House, bird: Bird) -> List<Text> {
  booking = house.booking(bird)
  owner = bird.guest.owner()
  var lines = setup(house, bird)
  lines.push(
    "  Mood: {bird.mood}/10, {mood_word(bird)}. {owner.name} comes on day {booking.leaves}."
  )
  lines += narration.owner_notes(booking)
  lines += wrap(admiration(house, bird), 2)
  lines.push("From home")
  for own in bird.mind.arrived_with { lines.push(gauge(bird.mind.strength_of(own), own.quoted())) }

  strays = bird.mind.strays()
  expected = booking.expectations()
  if not strays.is_empty() { lines.push("Strays") }
  for at, stray in strays {
    said = stray.saying.phrase
    label = stray_label(pickup.foresee(expected, said))
    lines.push(gauge(stray.strength, "{at + 1}. {said.quoted()}{label}"))
  }

  lines
}

table stray_label(reaction: Reaction) -> Str {
  :scandalized(_)       => " (offends)"
  :delighted            => " (wished for)"
  :familiar or :puzzled => ""
}

fn gauge(strength: Size, label: Str) -> Text {
  grade = if strength == 0 { "gone" } else if strength < mind.firm { "shaky" } else { "firm" }
  bar = "#".repeat(strength.ceil_div(10)).pad_end(10, '.')
  "  {bar} {"{strength}".pad_start(3)} {grade.pad_end(5)} {label}"
}

fn admiration(house: House, bird: Bird) -> Text {
  company = chatter.company_of(bird, house.birds)
  idols = bird.idols_among(house.birds).map(idol => copy idol.called)
  var warming = List<Text>(), cooling = List<Text>()
  for other in house.birds {
    days = bird.days_until_admiring(other.guest)
    if 0 < days < days_to_admire {
      if company.has(other.guest) {
        warming.push("{other.guest.called} ({days.with_noun("day", "days")} to go)")
      } else {
        cooling.push(other.guest.called)
      }
    }
  }

  var text = "A {bird.guest.manner.name} bird, who falls for {bird.guest.taste.name} ones."
  if not idols.is_empty() { text += " Admires {series(idols)}." }
  if not warming.is_empty() { text += " Warming to {series(warming)}." }
  if not cooling.is_empty() { text += " Cooling on {series(cooling)}." }
  text
}

pub fn trace_screen(bird: Bird) -> List<Text> {
  var lines = List<Text>()
  for memory in bird.mind.memories {
    if memory.is_own { continue }
    lines.push(memory.saying.phrase.quoted())
    for step in memory.saying.history { lines += wrap("Day {step.day}: {tell(step)}", 2) }
  }

  if lines.is_empty() { ["{bird.guest.called} knows no stray phrases."] } else { lines }
}

fn tell(step: Step) -> Text {
  who = step.bird.called
  said = step.phrase.quoted()
  match step.source {
    :home => "{who} arrived knowing {said}"
    :lesson => "{who} heard you teach {said}"
    :radio => "{who} heard the radio say {said}"
    :companion(other) => "{who} copied {other.called}'s {said}"
    :splice(splice) => "{who} spliced two at \"{splice.word()}\" to make {said}"
  }
}

pub fn diary_screen(house: House) -> List<Text> {
  var rows: List<List<Text>> = [["Bird", "Owner", "Stay"]]
  for booking in house.diary.bookings.sorted_by(booking => booking.leaves) {
    rows.push([booking.guest.called, booking.guest.owner().name, narration.dates(booking)])
  }

  reputation = house.diary.reputation
  table_lines(rows) + [
    "At {tenths(reputation)} stars, you can keep up {diary.demand(reputation)} bookings at once.",
  ]
}

pub fn closing(house: House) -> List<Text> {
  if house.departures.is_empty() { return ["You close the house before anyone has gone home."] }

  var rows: List<List<Text>> = [["Day", "Bird", "Owner", "Stars", "Fee", "Tip"]]
  for left in house.departures {
    guest = left.booking.guest
    rows.push([
      "{left.booking.leaves}",
      guest.called,
      guest.owner().name,
      "*".repeat(left.verdict.stars),
      "£{left.fee()}",
      "£{left.verdict.tip}",
    ])
  }

  var lines: List<Text> = ["", "=== The books ==="]
  lines += table_lines(rows)
  lines.push("Takings: £{house.takings()}. Reputation: {tenths(house.diary.reputation)} stars.")
  if house.is_season_over() { lines.push("The season is over. {rank(house.takings())}") }
  lines
}

pub fn rank(takings: Int) -> Str {
  if takings >= 1350 { return "The town calls you the Parrot Whisperer." }
  if takings >= 1000 { return "Yours is a most respectable establishment." }
  if takings >= 750 { return "People say that you mean well." }
  "The town is still repeating what its parrots said."
}
