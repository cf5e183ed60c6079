// What the keeper can look at.
import unicode
import ./bird { Bird }
import ./chatter
import ./diary
import ./fittings { Room, cage_count, room_of }
import ./house { House }
import ./mind
import ./narration
import ./prose { series, tenths, wrap }

const introduction = """
  Owners leave their parrots with you for a week or two, and expect the same vocabulary back.
  But birds copy the roommates they admire, splice together sayings that share a word, and forget
  whatever gets no reaction. You have five weeks to make your name.
  """

pub fn welcome(seed: Int) -> List<Text> {
  title: List<Text> = ["THE PARROT BOARDING HOUSE (seed {seed})", ""]
  title + wrap(introduction.replace("\n", " "))
}

pub fn morning(house: House) -> List<Text> {
  var lines: List<Text> = ["", "=== Day {house.day} of {diary.last_day}: morning ==="]
  for booking in house.diary.bookings {
    if booking.arrives == house.day { lines += narration.arrival(booking) + [""] }
  }

  lines + board(house) + ["What now? (\"next\" plays the day, and \"help\" lists the commands.)"]
}

pub fn board(house: House) -> List<Text> {
  var rows: List<List<Text>> = [["Cage", "Bird", "Leaves", "Firm", "Strays", "Mood", "Notes"]]
  for cage in 1..=cage_count {
    place: List<Text> = ["{cage} {room_of(cage).name}"]
    rows.push(
      place + if house.bird_in(cage) is some(bird) { bird_cells(house, bird) } else { ["-"] }
    )
  }

  lessons = house.lessons_left().with_noun("lesson", "lessons")
  summary = "Reputation {tenths(house.diary.reputation)} stars, takings £{house.takings()}"
  table_lines(rows) + ["{summary}, {lessons} left today."]
}

fn table_lines(rows: [List<Text>]) -> List<Text> {
  unicode.format_table(rows, []).lines().map(line => copy line)
}

fn bird_cells(house: House, bird: Bird) -> List<Text> {
  leaves = house.booking(bird).leaves
  firm = bird.mind.memories.count(memory => memory.is_own and memory.strength >= mind.firm)
  strays = bird.mind.memories.count(memory => not memory.is_own)

  var notes = List<Text>()
  if bird.is_covered { notes.push("covered") }
  if bird.toy is some(toy) { notes.push(toy.name) }
  if bird.lesson is not none { notes.push("lesson") }
  idols = chatter.company_of(bird, house.birds).filter(other => bird.admires(other))
  if not idols.is_empty() {
    notes.push("admires {series(idols.map(idol => idol.called))}")
  }

  [
    bird.guest.called,
    if leaves == house.day { "TONIGHT" } else { "day {leaves}" },
    "{firm}/{bird.mind.arrived_with.size}",
    "{strays}",
    mood_word(bird),
    notes.join(", "),
  ]
}

// All that the keeper has arranged for a bird, in a sentence.
pub fn setup(bird: Bird) -> Text {
  var line = "{bird.guest.called} is in cage {bird.cage} in the {bird.room().name}"
  if bird.is_covered { line += ", covered" }
  if bird.toy is some(toy) { line += ", with the {toy.name}" }
  line + if bird.lesson is some(lesson) { ". Today's lesson: {lesson.quoted()}" } else { "." }
}

fn mood_word(bird: Bird) -> Text {
  if bird.is_sulking() { "SULKING" } else if bird.mood <= 5 { "glum" } else { "chirpy" }
}

pub fn closing(house: House) -> List<Text> {
  if house.departures.is_empty() { return ["You close the house before anyone has gone home."] }

  var rows: List<List<Text>> = [["Day", "Bird", "Owner", "Stars", "Fee", "Tip"]]
  for left in house.departures {
    guest = left.booking.guest
    rows.push([
      "{left.booking.leaves}",
      guest.called,
      guest.owner().name,
      "*".repeat(left.verdict.stars),
      "£{left.fee()}",
      "£{left.verdict.tip}",
    ])
  }

  var lines: List<Text> = ["", "=== The books ==="]
  lines += table_lines(rows)
  lines.push("Takings: £{house.takings()}. Reputation: {tenths(house.diary.reputation)} stars.")
  if house.is_season_over() { lines.push("The season is over. {rank(house.takings())}") }
  lines
}

fn rank(takings: Int) -> Str {
  if takings >= 1500 { return "The town calls you the Parrot Whisperer." }
  if takings >= 1200 { return "Yours is a most respectable establishment." }
  if takings >= 800 { return "People say that you mean well." }
  "The town is still repeating what its parrots said."
}
