// What the keeper can look at.
import unicode
import ./bird { Bird, days_to_admire }
import ./chatter
import ./diary
import ./fittings { Cage, Room, Toy, cage_count, room_of }
import ./house { House }
import ./mind { Step }
import ./narration
import ./pickup { Reaction }
import ./prose { series, tenths, wrap }

// At this mood, one bad day can start a sulk.
const glum = 5

const introduction = """
  Owners leave their parrots with you for a week or two, and expect the same vocabulary back.
  But birds copy the roommates they admire, splice together sayings that share a word, and forget
  whatever gets no reaction. You have five weeks to make your name. Type "rules" to learn how.
  """

pub fn welcome(seed: Int) -> List<Text> {
  title: List<Text> = ["THE PARROT BOARDING HOUSE (seed {seed})", ""]
  title + wrap(introduction.replace("\n", " "))
}

pub fn morning(house: House) -> List<Text> {
  var lines: List<Text> = ["", "=== Day {house.day} of {diary.last_day}: morning ==="]
  for booking in house.diary.bookings {
    if booking.arrives == house.day { lines += narration.arrival(booking) + [""] }
  }

  lines
    + house_screen(house)
    + ["What now? (\"next\" plays the day, and \"help\" lists the commands.)"]
}

pub fn house_screen(house: House) -> List<Text> {
  var rows: List<List<Text>> = [["Cage", "Bird", "Leaves", "Firm", "Strays", "Notes", "Admires"]]
  for cage in 1..=cage_count { rows.push(cage_row(house, cage)) }

  lessons = house.lessons_left().with_noun("lesson", "lessons")
  summary = "Reputation {tenths(house.diary.reputation)} stars, takings £{house.takings()}"
  table_lines(fit_to_screen(rows)) + ["{summary}, {lessons} left today."]
}

// The last column has the width that the others leave, and what doesn't fit there goes on in rows
// of its own. This counts a byte as a column, since the table of cages is all ASCII.
fn fit_to_screen(take rows: List<List<Text>>) -> List<List<Text>> {
  last = rows[0].size - 1
  var widths = List.filled(last, 0)
  for row in rows {
    for at, cell in row.first_items(last) { widths[at] = max(widths[at], cell.size) }
  }

  width_left = prose.line_width - widths.sum(width => width + column_gap)
  var fitted = List<List<Text>>()
  for row in take rows {
    if row.size > last and row[last].size > width_left {
      pieces = prose.fill(row[last], width_left)
      fitted.push(row[..last] + [pieces[0]])
      for piece in pieces[1..] { fitted.push(List.filled(last, "") + [piece]) }
    } else {
      fitted.push(row)
    }
  }

  fitted
}

fn cage_row(house: House, cage: Cage) -> List<Text> {
  place = "{cage} {room_of(cage).name}"
  bird = house.bird_in(cage) else return [place, "-"]
  leaves = house.booking(bird).leaves
  firm = bird.mind.memories.count(memory => memory.is_own and memory.strength >= mind.firm)

  var notes = List<Text>()
  if bird.is_covered { notes.push("covered") }
  if bird.toy is some(toy) { notes.push(toy.name) }
  if bird.lesson is not none { notes.push("lesson") }
  if bird.mood <= glum { notes.push(mood_word(bird)) }

  company = chatter.company_of(bird, house.birds)
  idols = bird.idols_among(house.birds)

  [
    place,
    bird.guest.called,
    if leaves == house.day { "TONIGHT" } else { "day {leaves}" },
    "{firm}/{bird.mind.arrived_with.size}",
    "{bird.mind.strays().size}",
    notes.join(" "),
    idols.map(idol => "{idol.called}{if company.has(idol) { "!" } else { "" }}").join(" "),
  ]
}

// `unicode.format_table` puts this many spaces between columns.
const column_gap = 2

fn table_lines(rows: [List<Text>]) -> List<Text> {
  unicode.format_table(rows, []).lines().map(line => copy line)
}

pub fn placement(bird: Bird) -> Text {
  var line = "{bird.guest.called} is in cage {bird.cage} in the {bird.room().name}"
  if bird.is_covered { line += ", covered" }
  if bird.toy is some(toy) { line += ", with the {toy.name}" }
  "{line}."
}

// All that the keeper has arranged for a bird.
pub fn setup(house: House, bird: Bird) -> List<Text> {
  lesson = bird.lesson else return [placement(bird)]
  var lines: List<Text> = [placement(bird), "  Today's lesson: {lesson.said().quoted()}"]
  if lesson is :coax(coax) { lines.push("  It will turn {narration.change(coax)}") }

  reaction = pickup.foresee(house.booking(bird).expectations(), lesson.learned())
  lines + ["  {bird.guest.owner().name} would {forecast(reaction)}."]
}

fn forecast(reaction: Reaction) -> Text {
  match reaction {
    :familiar => "know it from home"
    :delighted => "love it"
    :puzzled => "count it as a stray"
    :scandalized(word) => "turn purple at \"{word}\""
  }
}

fn mood_word(bird: Bird) -> Text {
  if bird.is_sulking() { "SULKING" } else if bird.mood <= glum { "glum" } else { "chirpy" }
}

pub fn look_screen(house: House, bird: Bird) -> List<Text> {
  booking = house.booking(bird)
  owner = bird.guest.owner()
  var lines = setup(house, bird)
  lines.push(
    "  Mood: {bird.mood}/10, {mood_word(bird)}. {owner.name} comes on day {booking.leaves}."
  )
  lines += narration.owner_notes(booking)
  lines += wrap(admiration(house, bird), 2)
  lines.push("From home")
  for own in bird.mind.arrived_with { lines.push(gauge(bird.mind.strength_of(own), own.quoted())) }

  strays = bird.mind.strays()
  expected = booking.expectations()
  if not strays.is_empty() { lines.push("Strays") }
  for at, stray in strays {
    said = stray.saying.phrase
    label = stray_label(pickup.foresee(expected, said))
    lines.push(gauge(stray.strength, "{at + 1}. {said.quoted()}{label}"))
  }

  lines
}

table stray_label(reaction: Reaction) -> Str {
  :scandalized(_)       => " (offends)"
  :delighted            => " (wished for)"
  :familiar or :puzzled => ""
}

fn gauge(strength: Size, label: Str) -> Text {
  grade = if strength == 0 { "gone" } else if strength < mind.firm { "shaky" } else { "firm" }
  bar = "#".repeat(strength.ceil_div(10)).pad_end(10, '.')
  "  {bar} {"{strength}".pad_start(3)} {grade.pad_end(5)} {label}"
}

fn admiration(house: House, bird: Bird) -> Text {
  company = chatter.company_of(bird, house.birds)
  idols = bird.idols_among(house.birds).map(idol => copy idol.called)
  var warming = List<Text>(), cooling = List<Text>()
  for other in house.birds {
    days = bird.days_until_admiring(other.guest)
    if 0 < days < days_to_admire {
      if company.has(other.guest) {
        warming.push("{other.guest.called} ({days.with_noun("day", "days")} to go)")
      } else {
        cooling.push(other.guest.called)
      }
    }
  }

  var text = "A {bird.guest.manner.name} bird, who falls for {bird.guest.taste.name} ones."
  if not idols.is_empty() { text += " Admires {series(idols)}." }
  if not warming.is_empty() { text += " Warming to {series(warming)}." }
  if not cooling.is_empty() { text += " Cooling on {series(cooling)}." }
  text
}

pub fn trace_screen(bird: Bird) -> List<Text> {
  var lines = List<Text>()
  for memory in bird.mind.memories {
    if memory.is_own { continue }
    lines.push(memory.saying.phrase.quoted())
    for step in memory.saying.history { lines += wrap("Day {step.day}: {tell(step)}", 2) }
  }

  if lines.is_empty() { ["{bird.guest.called} knows no stray phrases."] } else { lines }
}

fn tell(step: Step) -> Text {
  who = step.bird.called
  said = step.phrase.quoted()
  match step.source {
    :home => "{who} arrived knowing {said}"
    :lesson => "{who} heard you teach {said}"
    :radio => "{who} heard the radio say {said}"
    :companion(other) => "{who} copied {other.called}'s {said}"
    :splice(splice) => "{who} spliced two at \"{splice.word()}\" to make {said}"
  }
}

pub fn diary_screen(house: House) -> List<Text> {
  var rows: List<List<Text>> = [["Bird", "Owner", "Stay"]]
  for booking in house.diary.bookings.sorted_by(booking => booking.leaves) {
    rows.push([booking.guest.called, booking.guest.owner().name, narration.dates(booking)])
  }

  reputation = house.diary.reputation
  table_lines(rows) + [
    "At {tenths(reputation)} stars, you can keep up {diary.demand(reputation)} bookings at once.",
  ]
}

pub fn rules() -> List<Text> {
  paragraphs: List<Text> = [
    """
      A bird hears all that's said in its room, lessons included. It copies the roommates that it
      admires, which the house's table marks with "!". Some it admires on sight, and the rest after
      {days_to_admire} days together, though that wears off while they're apart.
      """,
    """
      A phrase grows stronger when it gets a reaction, and fades on any day when it doesn't. A stray,
      marked "*" in the chatter, is one that the bird didn't bring from home.
      """,
    """
      At pickup, a bird says each firm phrase ({mind.firm} or more), and a shaky one only by chance.
      The owner holds strays and missing phrases against you, and a word that they can't abide most
      of all. Their stars make your reputation, which brings the bookings.
      """,
    """
      After a pickup, each uncovered roommate that admires the bird and is staying on calls out its
      catchphrase, the first of its phrases from home. One that's sulking, has the bell or hadn't heard
      all the words before the pickup only watches it go. Goodbyes change nothing.
      """,
    """
      An owner hears a word that they wish for or can't abide only if it's a whole word, or a whole
      part of one between hyphens or apostrophes. So "rainbow's" and "rainbow-coloured" count as
      "rainbow", but "rainbows" doesn't, and "ginger" isn't "gin".
      """,
    """
      Company and toys cheer a bird. Solitude, covers and changing rooms upset it. A sulking bird
      talks less, and holds back about half of its recital.
      """,
    """
      A coax is a lesson that offers a stray a new ending. The two join at the stray's earliest word,
      other than its first, that your phrase has before its own last word. The bird loses the stray
      and learns the result, while its roommates hear only what you say.
      """,
    """
      If the owner would love the result or know it from home, the bird earns a peanut, as in any
      lesson. Otherwise it gets no reaction, and a new result starts at {mind.splice_strength}, or at
      the stray's strength if that's less. What you're told of an owner, in a look or with a lesson,
      is how they'd take that phrase if the bird recited no other stray.
      """,
  ]

  paragraphs.flat_map(paragraph => wrap(paragraph.replace("\n", " ")) + [""])
    + Room.all.map(room => "  {room.name.pad_end(9)}{room.note}")
    + Toy.all.map(toy => "  {toy.name.pad_end(9)}{toy.effect}")
    + coax_help()
}

// Both the help and the rules end with this.
pub fn coax_help() -> List<Text> {
  text = """

    To coax a stray, give its number from "look", and a phrase that shares a word.
      Mend a spliced phrase from home: coax doom 2 so unfair.
        turns "Life is so peaceful in a tie." into "Life is so unfair."
      Make a wish come true: coax button 1 you little rainbow!
        turns "Run, you damn donkey!" into "Run, you little rainbow!"
      Muddle a strong stray, so that it fades: coax doom 1 so very tired
        turns "He looks so peaceful in a tie." into "He looks so very tired"
    """

  text.lines().map(line => copy line)
}

pub fn closing(house: House) -> List<Text> {
  if house.departures.is_empty() { return ["You close the house before anyone has gone home."] }

  var rows: List<List<Text>> = [["Day", "Bird", "Owner", "Stars", "Fee", "Tip"]]
  for left in house.departures {
    guest = left.booking.guest
    rows.push([
      "{left.booking.leaves}",
      guest.called,
      guest.owner().name,
      "*".repeat(left.verdict.stars),
      "£{left.fee()}",
      "£{left.verdict.tip}",
    ])
  }

  var lines: List<Text> = ["", "=== The books ==="]
  lines += table_lines(rows)
  lines.push("Takings: £{house.takings()}. Reputation: {tenths(house.diary.reputation)} stars.")
  if house.is_season_over() { lines.push("The season is over. {rank(house.takings())}") }
  lines
}

pub fn rank(takings: Int) -> Str {
  if takings >= 1350 { return "The town calls you the Parrot Whisperer." }
  if takings >= 1000 { return "Yours is a most respectable establishment." }
  if takings >= 750 { return "People say that you mean well." }
  "The town is still repeating what its parrots said."
}
