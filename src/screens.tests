import ./cast
import ./keeper { Game, button_alone }

fn House.guest(self, guest: cast.Guest) -> Bird {
  @birds.first_where(bird => bird.guest == guest) else panic("it's here")
}

test "a look shows the owner's wishes, the bird's idols and each phrase's strength" {
  house = Game(seed: 3, days: 1).house
  lines = look_screen(house, house.guest(:captain))
  expect lines[2].starts_with(`  Can't abide "police", "arrest" or "court". Would love`)
  expect lines.join(" ").contains("Warming to Aspirin (2 days to")
  expect lines.has(`  ########..  74 firm  "Hand over the rum!"`)
  expect gauge(49, "x") == "  #####.....  49 shaky x"
    and gauge(0, "x") == "  ..........   0 gone  x"
}

test "strays are numbered from the strongest, and one that would offend is labeled" {
  var game = button_alone()
  expect game.strays_of("button").first_items(2) == [
    `  #####.....  47 shaky 1. "Run, you damn donkey!" (offends)`,
    `  ###.......  23 shaky 2. "You owe me money, sunshine."`,
  ]
}

test "each stray that would grant the wish is labeled, unless it offends" {
  var game = Game(seed: 1, lines: ["teach button Rainbow", "next"])
  expect game.strays_of("button")[0].ends_with(` 1. "Rainbow" (wished for)`)

  game = Game(seed: 1, lines: ["move button attic", "toy button bell"])
  for lesson in ["Rainbow", "Rainbow-gin", "The rainbow's end"] {
    game.type_lines(["teach button {lesson}", "next"])
  }

  expect game.strays_of("button") == [
    `  ########..  75 firm  1. "The rainbow's end" (wished for)`,
    `  #######...  65 firm  2. "Rainbow-gin" (offends)`,
    `  ######....  55 firm  3. "Rainbow" (wished for)`,
  ]
}

// What `look lucky` says of his roommates after these lines. With seed 1, he starts in the parlor
// with Button and Polly.
fn luckys_feelings(lines: [Str]) -> Text {
  var game = Game(seed: 1, lines: lines)
  look = game.reply_to("look lucky")
  (_, some(after)) = look.cut_text("falls for rowdy ones. ") else panic("he has feelings")
  after.cut_text(" From home").0
}

test "a bird is cooling on those that it's been moved away from" {
  expect luckys_feelings(["next", "next", "move lucky attic", "next"])
    == "Cooling on Button and Polly."
}

test "a bird is cooling on a roommate for as long as it's covered" {
  expect luckys_feelings(["next", "cover polly"])
    == "Warming to Button (2 days to go). Cooling on Polly."
  expect luckys_feelings(["next", "cover polly", "uncover polly"])
    == "Warming to Button (2 days to go) and Polly (2 days to go)."
}

type BirdAt = Int where 0 <= it < 4
type Change = move(BirdAt, fittings.Cage) | cover(BirdAt) | uncover(BirdAt) | next

fn after_changes(seed: Int, changes: [Change]) -> House {
  var house = House(seed)
  for change in changes {
    match change {
      :move(at, cage) => house.arrange(house.birds[at].guest, :move_to_cage(cage))
      :cover(at) => house.arrange(house.birds[at].guest, :cover)
      :uncover(at) => house.arrange(house.birds[at].guest, :uncover)
      // Nobody goes home before day 7, so every bird is still here the morning after.
      :next => if house.day < 6 { _ = house.play_day() }
    }
  }

  house
}

test "a bird is warming or cooling just as the day will turn out" (seed: Int, changes: [Change]) {
  house = after_changes(seed, changes)
  var tomorrow = copy house
  _ = tomorrow.play_day()
  for bird in house.birds {
    var closer = List<Text>(), further = List<Text>()
    for other in house.birds {
      days = bird.days_until_admiring(other.guest)
      if days is not 1 | 2 { continue }

      days_tomorrow = tomorrow.guest(bird.guest).days_until_admiring(other.guest)
      to_go = if days == 1 { "1 day to go" } else { "2 days to go" }
      if days_tomorrow < days { closer.push("{other.guest.called} ({to_go})") }
      if days_tomorrow > days { further.push(other.guest.called) }
    }

    var ending = ""
    if not closer.is_empty() { ending += " Warming to {series(closer)}." }
    if not further.is_empty() { ending += " Cooling on {series(further)}." }
    before = admiration(house, bird).strip_suffix(ending)
    expect before is some(rest) and not (rest.contains("Warming") or rest.contains("Cooling"))
  }
}

test "a trace follows a stray back through a copy and a splice to where its words began" {
  house = Game(seed: 3, days: 6).house
  story = """
    "Take off your liver."
      Day 1: Aspirin arrived knowing "Take off your trousers and cough."
      Day 1: Aspirin arrived knowing "I am afraid it is your liver."
      Day 1: Aspirin spliced two at "your" to make "Take off your liver."
      Day 5: Button copied Aspirin's "Take off your liver."
    """

  expect trace_screen(house.guest(:button)).join("\n").contains(story)
  expect trace_screen(house.guest(:doom)) == ["Doom knows no stray phrases."]
}

test "a trace names the radio" {
  var game = Game(seed: 2, days: 4)
  expect game.type_line("trace doom") == [
    `"Rain is expected in the north."`,
    `  Day 4: Doom heard the radio say "Rain is expected in the north."`,
  ]
}

test "the diary lists the birds on their way too" {
  expect diary_screen(Game(seed: 3, days: 1).house).has("Lotus    Willow          days 3 to 12")
}

test "quitting shows the books so far" {
  var game = Game(seed: 1, days: 7)
  expect game.type_line("quit").last_items(4) == [
    "=== The books ===",
    "Day  Bird   Owner        Stars  Fee  Tip",
    "7    Polly  Granny Moss  **     £21  £16",
    "Takings: £37. Reputation: 2.7 stars.",
  ]
}

test "the season ends with every stay in the books, and a rank" {
  var game = Game(seed: 1, days: 34)
  lines = game.type_line("next")
  heading = try lines.find("=== The books ===")
  expect lines[heading + 2..lines.size - 2].size == 15
  expect lines.last_items(2) == [
    "Takings: £788. Reputation: 3.3 stars.",
    "The season is over. People say that you mean well.",
  ]
}
