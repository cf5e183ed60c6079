// With seed 3, cages 1 to 4 hold Captain, Aspirin, Button and Doom.
fn opening() -> House { House(3) }

fn House.type_line(edit self, line: Str) -> List<Text> { respond(edit self, line).lines }

test "an order is confirmed for each bird that it changes" {
  var house = opening()
  expect house.type_line("MOVE  Captain Attic ") == ["Captain is in cage 7 in the attic."]
  expect house.type_line("move doom 7")
    == ["Captain is in cage 4 in the kitchen.", "Doom is in cage 7 in the attic."]
  expect house.type_line("toy a bell") == ["Aspirin is in cage 2 in the parlor, with the bell."]
  expect house.type_line("toy b bell")
    == ["Aspirin is in cage 2 in the parlor.", "Button is in cage 3 in the parlor, with the bell."]
  expect house.type_line("toy b none") == ["Button is in cage 3 in the parlor."]
  expect house.type_line("cover b") == ["Button is in cage 3 in the parlor, covered."]
  expect house.type_line("uncover b") == ["Button is in cage 3 in the parlor."]
}

test "any phrase can be taught, and a lesson can be called off" {
  var house = opening()
  expect house.type_line("teach captain Où est la Mer? 🌊") == [
    "Captain is in cage 1 in the parlor.",
    `  Today's lesson: "Où est la Mer? 🌊"`,
    "  Mr Flint would count it as a stray.",
  ]

  _ = house.type_line("teach doom Cheer up")
  expect house.type_line("cancel doom") == ["Doom is in cage 4 in the kitchen."]

  day = house.type_line("next").join("\n")
  expect day.contains(`You, to Captain: "Où est la Mer? 🌊"`) and not day.contains("Cheer up")
}

// Mr Flint comes for Captain on day 7. He'd love to hear "sea", and can't abide "police".
fn reaction_to(lesson: Str) -> Text {
  var house = opening()
  for _ in 0..6 { _ = house.type_line("next") }
  _ = house.type_line("teach captain {lesson}")
  pickup = house.type_line("next").join("\n").cut_text("--- Mr Flint comes").1 else ""
  (_, some(after)) = pickup.cut_text("Captain: \"{lesson}\"\n") else panic("a lesson is firm")
  after.lines()[0].trim()
}

const granted = "Mr Flint claps. That's just what was asked for!"

test "an emoji or an invisible character beside a word doesn't hide it from the owner" {
  expect reaction_to(each("I love the sea❤️", "The sea\u{200b} is calm")) == granted
}

test "an owner hears a word that a dash, an ellipsis or a comma ties to the next" {
  expect reaction_to(each("The sea—my home!", "The sea...my home", "Sun,sea,sand")) == granted
  expect reaction_to("Police—help!") == `Mr Flint turns purple at the word "police".`
}

// With seed 1, Miss Honeywell comes for Button on day 10. She'd love to hear "rainbow", and can't
// abide "damn", "hate" or "gin". This is her reaction to a last lesson, and then her bill.
fn honeywell_on(lesson: Str) -> (Text, Text) {
  var house = House(1)
  for _ in 0..9 { _ = house.type_line("next") }
  _ = house.type_line("teach button {lesson}")
  pickup = house.type_line("next").join("\n").cut_text("--- Miss Honeywell comes").1 else ""
  (_, some(after)) = pickup.cut_text("Button: \"{lesson}\"\n") else panic("a lesson is firm")
  lines = after.lines()
  (lines[0].trim(), lines.first_where(line => line.contains(" pays "))?.trim() else "")
}

test "a wish is granted by a word beside an apostrophe or a hyphen" {
  (reaction, bill) =
    honeywell_on(each("The rainbow's end", "The rainbow’s end", "Rainbow-coloured socks"))
  expect reaction == "Miss Honeywell claps. That's just what was asked for!"
  expect bill == "4 stars. Miss Honeywell pays £30, tips £36 and would book again."
}

test "a sore word beside a hyphen offends, and outweighs a wish" {
  (lesson, sore_word) = each(("Self-hate", "hate"), ("Rainbow-gin", "gin"))
  (reaction, bill) = honeywell_on(lesson)
  expect reaction == "Miss Honeywell turns purple at the word \"{sore_word}\"."
  expect bill == "2 stars. Miss Honeywell pays £30, tips £12 and won't be back."
}

test "a longer word that only begins with the owner's is an ordinary stray" {
  (reaction, bill) = honeywell_on(each("Two rainbows", "Ginger"))
  expect reaction == "Miss Honeywell gives you a long look."
  expect bill == "2 stars. Miss Honeywell pays £30, tips £20 and won't be back."
}

// The house with seed 1, after some days with no orders and then these lines.
fn season_after(days: Int, lines: [Str] = []) -> House {
  var house = House(1)
  for _ in 0..days { _ = house.type_line("next") }
  for line in lines { _ = house.type_line(line) }
  house
}

test "a lesson is shown with how the owner would take it" {
  var house = season_after(9)
  (order, view) = each(
    ("teach button Two rainbows", "  Miss Honeywell would count it as a stray."),
    ("teach button Rainbow-gin", `  Miss Honeywell would turn purple at "gin".`),
    ("teach button The rainbow's end", "  Miss Honeywell would love it."),
    ("drill button", "  Miss Honeywell would know it from home."),
  )

  expect house.type_line(order)[2..] == [view]
  expect house.type_line("look button")[2] == view
  expect house.type_line("move lucky 2").last() == view
}

test "an owner names the sore word that comes earliest in the phrase" {
  var house = season_after(0)
  (lesson, named) = each(("gin damn", "gin"), ("damn gin", "damn"), ("gin-damn", "gin"))
  expect house.type_line("teach button {lesson}").last()
    == "  Miss Honeywell would turn purple at \"{named}\"."
}

test "an owner who made no wish would count their fond word as a stray" {
  var house = season_after(0)
  expect house.type_line("teach doom Whatever").last() == "  Kevin would count it as a stray."
}

// The lines under "Strays" in a look at the bird.
fn House.strays_of(edit self, name: Str) -> List<Text> {
  lines = @type_line("look {name}")
  copy lines[(lines.find("Strays") else return []) + 1..]
}

fn buttons_last_day() -> House { season_after(9, ["move button attic", "toy button bell"]) }

test "strays are numbered from the strongest, and one that would offend is marked" {
  var house = buttons_last_day()
  expect house.strays_of("button").first_items(2) == [
    `  #####.....  47 shaky 1. "Run, you damn donkey!" (offends)`,
    `  ###.......  23 shaky 2. "You owe me money, sunshine."`,
  ]
}

test "each stray that would grant the wish is marked, unless it offends" {
  var house = season_after(0, ["teach button Rainbow", "next"])
  expect house.strays_of("button")[0].ends_with(` 1. "Rainbow" (wished for)`)

  house = season_after(0, ["move button attic", "toy button bell"])
  for lesson in ["Rainbow", "Rainbow-gin", "The rainbow's end"] {
    for line in ["teach button {lesson}", "next"] { _ = house.type_line(line) }
  }

  expect house.strays_of("button") == [
    `  ########..  75 firm  1. "The rainbow's end" (wished for)`,
    `  #######...  65 firm  2. "Rainbow-gin" (offends)`,
    `  ######....  55 firm  3. "Rainbow" (wished for)`,
  ]
}

test "a lesson in one emoji isn't taken for a lesson in another" {
  var house = opening()
  for line in ["teach doom ❤️", "next", "teach doom ☠️", "next"] { _ = house.type_line(line) }
  known = house.type_line("look doom").join("\n")
  expect known.contains(`"❤️"`) and known.contains(`"☠️"`)
}

test "marks that stand alone are shown as typed, and don't make a phrase from home a stray" {
  var house = House(1)
  lesson = each("I hate this house !", "- I hate - this house !")
  expect house.type_line("teach doom {lesson}").has("  Today's lesson: \"{lesson}\"")
  _ = house.type_line("next")
  known = house.type_line("look doom")
  expect known.has(`  ########## 100 firm  "I hate this house."`)
  expect not known.any(line => line.contains(lesson))
}

test "a lesson of nothing but marks is refused as blank, and an emoji isn't" {
  var house = House(1)
  expect house.type_line("teach doom {each("?!", "- & -")}")
    == ["A phrase needs at least one word."]
  expect house.lessons_left() == 2
  expect house.type_line("teach doom 🦜").has(`  Today's lesson: "🦜"`)
}

test "a bird with the bell says nothing back to its roommates" {
  var house = opening()
  for line in ["toy doom bell", "move doom 1"] { _ = house.type_line(line) }
  for _ in 0..10 {
    expect not house.type_line("next").join(" ").contains("Doom says it back")
  }
}

test "three stars lift a reputation of 2.9, and bring the fifth booking" {
  var house = House(9)
  for _ in 0..13 { _ = house.type_line("next") }
  expect house.type_line("diary").has("At 3.0 stars, you can keep up 5 bookings at once.")
}

test "three stars lower a reputation of 3.1" {
  var house = House(16)
  for _ in 0..8 { _ = house.type_line("next") }
  expect house.diary.reputation == 31
  expect house.type_line("next").any(line => line.starts_with("  3 stars. Reverend Plum"))
  expect house.diary.reputation == 30
}

// What `look lucky` says of his roommates after these lines. With seed 1, he starts in the parlor
// with Button and Polly.
fn luckys_feelings(lines: [Str]) -> Text {
  var house = House(1)
  for line in lines { _ = house.type_line(line) }
  look = house.type_line("look lucky").map(line => copy line.trim()).join(" ")
  (_, some(after)) = look.cut_text("falls for rowdy ones. ") else panic("he has feelings")
  after.cut_text(" From home").0
}

test "a bird is cooling on those that it's been moved away from" {
  expect luckys_feelings(["next", "next", "move lucky attic", "next"])
    == "Cooling on Button and Polly."
}

test "a bird is cooling on a roommate for as long as it's covered" {
  expect luckys_feelings(["next", "cover polly"])
    == "Warming to Button (2 days to go). Cooling on Polly."
  expect luckys_feelings(["next", "cover polly", "uncover polly"])
    == "Warming to Button (2 days to go) and Polly (2 days to go)."
}

test "drills bring back a forgotten vocabulary, one phrase at a time" {
  var house = opening()
  _ = house.type_line("cover doom")
  for _ in 0..6 { _ = house.type_line("next") }
  _ = house.type_line("uncover doom")
  _ = house.type_line("toy doom bell")
  for _ in 0..4 {
    _ = house.type_line("drill doom")
    _ = house.type_line("next")
  }

  doom = house.bird(:doom) else panic("Doom stays until day 11")
  expect doom.mind.arrived_with.all(own => doom.mind.strength_of(own) >= 50)
}

test "a refusal says why, and changes nothing" {
  var house = opening()
  for line in ["cover doom", "drill captain", "drill aspirin"] { _ = house.type_line(line) }
  (line, reply) = each(
    ("sing", `That isn't a command. "help" lists them.`),
    ("next week", "Type it like this: next"),
    ("cover", "Type it like this: cover BIRD"),
    ("cover captain twice", "Type it like this: cover BIRD"),
    ("teach captain", "Type it like this: teach BIRD PHRASE"),
    ("cover polly", "No bird of that name is here."),
    ("move doom parlor", "That room is full. Name a cage to trade places with the bird in it."),
    ("move doom 0", "Name a cage from 1 to 8, or a room: parlor, kitchen or attic."),
    ("move doom 9", "Name a cage from 1 to 8, or a room: parlor, kitchen or attic."),
    ("toy doom drum", "The toys are the mirror, bell and puzzle."),
    ("drill doom", "You can't teach a bird under a cover."),
    ("drill button", "You've no time for another lesson today, unless you cancel one."),
    (`teach captain ""`, "A phrase needs at least one word."),
    ("teach captain \u{1b}[2J", "No parrot can pronounce a control character."),
  )

  var untouched = copy house
  expect house.type_line(line) == [reply] and house.birds == untouched.birds
  expect house.play_day() == untouched.play_day()
}

test "a name that fits two birds is asked about" {
  var house = opening()
  for _ in 0..8 { _ = house.type_line("next") }
  expect house.type_line("cover b") == ["Do you mean Button or Byron?"]
}

test "a blank line does nothing, and one that isn't text is refused" {
  var house = opening()
  expect house.type_line(" \t").is_empty() and house.day == 1
  expect respond(edit house, [0xff]).lines == ["That line isn't UTF-8 text."]
}

// Plays the day, and returns what's printed with its lines run together.
fn House.next_story(edit self) -> Text {
  @type_line("next").map(line => copy line.trim()).join(" ")
}

test "a coax turns a stray that would offend into a wish come true" {
  var house = buttons_last_day()
  shown: List<Text> = [
    "Button is in cage 7 in the attic, with the bell.",
    `  Today's lesson: "you little rainbow!"`,
    `  It will turn "Run, you damn donkey!" into "Run, you little rainbow!"`,
    "  Miss Honeywell would love it.",
  ]

  expect house.type_line("coax button 1 you little rainbow!") == shown
  expect house.type_line("look button").first_items(4) == shown

  story = house.next_story()
  expect story.contains(
    `You, to Button: "you little rainbow!" (Button turns "Run, you damn donkey!" into `
      + `"Run, you little rainbow!"; Button earns a peanut)`
  )
  expect story.contains(`Button: "Run, you little rainbow!" Miss Honeywell claps.`)
  expect not story.contains(`Button: "Run, you damn donkey!"`)
  expect story.contains("5 stars. Miss Honeywell pays")
}

// Doom's phrases from home are at 50. His strays are "He looks so peaceful in a tie." (67), "Life
// is so peaceful in a tie." (34) and "I am sorry for your loss." (19).
fn doom_alone() -> House { season_after(5, ["move doom attic", "toy doom bell"]) }

test "a coax mends a spliced phrase from home" {
  var house = doom_alone()
  expect house.type_line("coax doom 2 so unfair.")[2..] == [
    `  It will turn "Life is so peaceful in a tie." into "Life is so unfair."`,
    "  Kevin would know it from home.",
  ]

  story = house.next_story()
  expect story.contains("Doom earns a peanut") and not story.contains("Doom drops")
  expect house.type_line("look doom").last_items(7) == [
    `  #####.....  44 shaky "You are not my real dad!"`,
    `  #####.....  44 shaky "I hate this house."`,
    `  #####.....  44 shaky "Get out of my room!"`,
    `  ########## 100 firm  "Life is so unfair."`,
    "Strays",
    `  ######....  57 firm  1. "He looks so peaceful in a tie."`,
    `  #.........   9 shaky 2. "I am sorry for your loss."`,
  ]
}

test "a coax muddles a strong stray, which can be traced until it fades" {
  var house = doom_alone()
  expect house.type_line("coax doom 1 so very tired").last() == "  Kevin would count it as a stray."

  story = house.next_story()
  expect story.contains(
    `(Doom turns "He looks so peaceful in a tie." into "He looks so very tired")`
  )
  expect not story.contains("peanut") and not story.contains("Doom drops")
  expect house.strays_of("doom") == [
    `  ###.......  24 shaky 1. "Life is so peaceful in a tie."`,
    `  #.........  10 shaky 2. "He looks so very tired"`,
    `  #.........   9 shaky 3. "I am sorry for your loss."`,
  ]

  expect house.type_line("trace doom").last_items(5) == [
    `"He looks so very tired"`,
    `  Day 3: Morris arrived knowing "He looks so peaceful in a tie."`,
    `  Day 4: Doom copied Morris's "He looks so peaceful in a tie."`,
    `  Day 6: Doom heard you teach "so very tired"`,
    `  Day 6: Doom spliced two at "so" to make "He looks so very tired"`,
  ]

  expect house.type_line("next").has(`  Doom drops "He looks so very tired"`)
}

const untouched_stray = `  ######....  57 firm  1. "He looks so peaceful in a tie."`

test "a second coax replaces the first" {
  var house = doom_alone()
  expect house.type_line("coax doom 1 a tie so pretty, so new")[2..] == [
    `  It will turn "He looks so peaceful in a tie." into "He looks so pretty, so new"`,
    `  Kevin would turn purple at "pretty".`,
  ]

  _ = house.type_line("coax doom 3 sorry about that")
  expect house.lessons_left() == 1
  _ = house.type_line("next")
  expect house.strays_of("doom") == [
    untouched_stray,
    `  ###.......  24 shaky 2. "Life is so peaceful in a tie."`,
    `  #.........   9 shaky 3. "I am sorry about that"`,
  ]
}

const coax_form = "Type it like this: coax BIRD NUMBER PHRASE"

test "a coax that's refused says why, and leaves today's lesson as it was" {
  var house = doom_alone()
  _ = house.type_line("drill doom")
  (line, reply) = each(
    ("coax doom 4 so what", "Doom has no stray 4."),
    ("coax doom 0 so what", "Doom has no stray 0."),
    ("coax doom 18446744073709551617 so what", "Doom has no stray 18446744073709551617."),
    ("coax doom 1 He sings", "Those two have no word to join at."),
    ("coax doom 1 quite so", "Those two have no word to join at."),
    ("coax doom 1 SO peaceful in a tie!", "That would leave the stray as it is."),
    ("coax doom so what", coax_form),
    ("coax doom 1", coax_form),
    ("coax doom", coax_form),
    ("coax", coax_form),
    ("coax 1 so what", coax_form),
    ("coax doom +1 so what", coax_form),
    ("coax doom -1 so what", coax_form),
    ("coax doom 1. so what", coax_form),
    ("coax captain 1 so what", "No bird of that name is here."),
    ("coax doom 1 ?!", "A phrase needs at least one word."),
    ("coax doom 1 so \u{1b}[2J", "No parrot can pronounce a control character."),
  )

  before = copy house.birds
  expect house.type_line(line) == [reply] and house.birds == before
}

test "a coax is read like any order, and its number may have zeros before it" {
  var house = doom_alone()
  expect house.type_line("COAX  Do\t002  “so what”")[2]
    == `  It will turn "Life is so peaceful in a tie." into "Life is so what"`
}

test "a coax takes one of the day's lessons, and a cover calls it off" {
  var house = doom_alone()
  for line in ["drill lucky", "drill polly"] { _ = house.type_line(line) }
  expect house.type_line("coax doom 1 so what")
    == ["You've no time for another lesson today, unless you cancel one."]

  _ = house.type_line("cancel polly")
  expect house.type_line("coax doom 1 so what").has(`  Today's lesson: "so what"`)
  expect house.lessons_left() == 0
  _ = house.type_line("cover doom")
  expect house.type_line("coax doom 1 so what") == ["You can't teach a bird under a cover."]
  _ = house.type_line("next")
  expect house.strays_of("doom")[0] == untouched_stray
}

test "a coax into a stray that the bird knows leaves just that one, no stronger" {
  var house = season_after(0, ["move doom attic", "toy doom bell"])
  for lesson in ["teach doom Go to bed", "teach doom Go to town", "coax doom 1 to bed"] {
    for line in [lesson, "next"] { _ = house.type_line(line) }
  }

  expect house.strays_of("doom") == [`  ######....  55 firm  1. "Go to bed"`]
}

test "the help and the rules have three examples of coaxing, which do what they say" {
  var house = doom_alone()
  page = house.type_line(each("help", "rules"))
  expect page.all(line => line.size <= prose.line_width)

  var examples = 0
  for at, line in page {
    operands = line.cut_text(": coax ").1 else continue
    house = if operands.starts_with("button") { buttons_last_day() } else { doom_alone() }
    expect house.type_line("coax {operands}")[2] == page[at + 1].replace("  turns", "It will turn")
    examples += 1
  }

  expect examples == 3
}

// Plays the day, and returns the lines that follow the bill at each of its pickups.
fn House.next_goodbyes(edit self) -> List<List<Text>> {
  scenes = @type_line("next").join("\n").split_text("\n\n").filter(part => part.starts_with("--- "))
  scenes.map(scene => {
    lines = scene.lines().map(line => copy line)
    bill = lines.find_where(line => line.contains(" pays £")) else panic("each pickup has a bill")
    copy lines[bill + 1..]
  })
}

const lucky_calls = `    Lucky calls after Polly: "Polly wants a cracker!"`
const button_calls = `    Button calls after Polly: "Polly wants a cracker!"`

test "admirers call a departing bird's catchphrase, and don't learn it" {
  var house = season_after(6)
  bill = "  2 stars. Granny Moss pays £21, tips £16 and won't be back."
  expect house.type_line("next").join("\n").contains("{bill}\n{lucky_calls}\n{button_calls}\n\n")

  strays = house.strays_of("lucky")
  expect strays.map(line => line.words().get(1)?.to_int() else 0) == [57, 39, 33, 9]
  expect not strays.any(line => line.contains("Polly wants a cracker!"))
}

test "goodbyes come in order of cage, and the puzzle doesn't stop one" {
  var house = season_after(6, ["move lucky 2", "toy lucky puzzle"])
  expect house.next_goodbyes() == [[button_calls, lucky_calls]]
}

test "an admirer with the bell watches, and a covered one has no goodbye" {
  var house = season_after(6, ["toy lucky bell", "cover button"])
  expect house.next_goodbyes() == [["    Lucky watches Polly go."]]
}

test "a covered bird gets goodbyes, but only from its own room" {
  var house = season_after(6, ["move lucky attic", "cover polly"])
  expect house.next_goodbyes() == [[button_calls]]
}

test "each of an evening's pickups has its own goodbyes" {
  var house = season_after(9)
  expect house.next_goodbyes() == [
    [`    Lucky calls after Button: "We do not bite our friends."`],
    [`    Morris calls after Doom: "You are not my real dad!"`],
  ]
}

test "birds that go home on the same evening don't say goodbye to each other" {
  var house = opening()
  for _ in 0..6 { _ = house.type_line("next") }
  expect house.next_goodbyes() == [
    [`    Button calls after Captain: "Hand over the rum!"`],
    [`    Button calls after Aspirin: "This will only hurt a little."`],
  ]
}

test "a sulking admirer watches, and one whose admiration has worn off has no goodbye" {
  var house = opening()
  for line in ["next", "next", "cover button", "next", "next", "next", "next", "uncover button"] {
    _ = house.type_line(line)
  }

  expect house.next_goodbyes() == [[], ["    Button watches Aspirin go."]]
}

// Doom admires Aspirin on sight, but has been in the kitchen all week. Aspirin has the bell, so he
// says nothing on his last day.
test "an admirer watches unless it has heard the catchphrase's words, even on the last day" {
  var house = opening()
  for _ in 0..6 { _ = house.type_line("next") }
  for line in ["move doom 3", "toy aspirin bell"] { _ = house.type_line(line) }
  var taught = copy house
  expect house.next_goodbyes() == [[], ["    Doom watches Aspirin go."]]

  _ = taught.type_line("teach captain A little hurt will only help this")
  expect taught.next_goodbyes()
    == [[], [`    Doom calls after Aspirin: "This will only hurt a little."`]]
}

test "an owner hears a wish that a mark or an emoji ties to the next word" {
  lesson = each(
    "Rainbow‼\u{fe0f}Yay",
    "Rainbow\u{2012}Yay",
    "Rainbow\u{2e3a}Yay",
    "Rainbow(s)",
    `"Rainbow"-coloured socks`,
    "Rainbow\u{60c}yay",
  )

  expect honeywell_on(lesson).1
    == "4 stars. Miss Honeywell pays £30, tips £36 and would book again."
}

test "one full stop by itself doesn't part words" {
  expect honeywell_on("Rainbow.Yay").1
    == "2 stars. Miss Honeywell pays £30, tips £20 and won't be back."
  expect view_of("teach button {each("ginger", "g.i.n.")}")
    == "Miss Honeywell would count it as a stray."
}

// What the keeper is told of the owner, for an order on the first day.
fn view_of(order: Str) -> Text {
  var house = House(1)
  house.type_line(order).last()?.trim() else ""
}

const purple_at_gin = `Miss Honeywell would turn purple at "gin".`

test "a mark or an emoji between words hides neither a sore word nor a phrase from home" {
  lesson = each(
    "Gin&tonic",
    "gin+tonic",
    "gin‼\u{fe0f}now",
    "gin\u{2139}\u{fe0f}now",
    "gin#\u{fe0f}\u{20e3}now",
  )

  expect view_of("teach button {lesson}") == purple_at_gin
  expect view_of("teach doom I hate‼\u{fe0f}this house") == "Kevin would know it from home."
}

// Teaches Button a stray on the first day and coaxes it on the second. Returns what it will turn
// into, or else the refusal.
fn coaxed(stray: Str, said: Str) -> Text {
  var house = season_after(0, ["teach button {stray}", "next"])
  reply = house.type_line("coax button 1 {said}")
  reply.get(2)?.strip_prefix("  It will turn \"{stray}\" into ") else reply[0]
}

const no_joint = "Those two have no word to join at."

test "a coax joins at a word in Chinese quotation marks, but not inside a compound or a number" {
  expect coaxed("我爱「大海」啊", "大海，真美") == `"我爱「大海，真美"`
  expect coaxed("Old sea-dog Sam", "sea ahoy") == no_joint
  expect coaxed("Pay 1,000 now", "000 more") == no_joint
}

test "a phrase from home is known with any apostrophe" {
  apostrophe = each("'", "\u{2019}", "\u{2018}", "\u{2bc}", "\u{b4}", "`")
  var house = season_after(6)
  expect house.type_line("teach polly Who{apostrophe}s a pretty girl, then?").last()
    == "  Granny Moss would know it from home."
  expect house.next_story()
    .contains("3 stars. Granny Moss pays £21, tips £28 and would book again.")
  expect view_of("teach button gin{apostrophe}s") == purple_at_gin
}

test "an apostrophe that Unicode calls a letter is no word" {
  expect view_of("teach button \u{2bc}") == "A phrase needs at least one word."
}

test "a coax joins at a compound, whichever hyphen it has" {
  expect coaxed("Old sea-dog Sam", "sea\u{2011}dog ahoy") == `"Old sea-dog ahoy"`
}

test "a list of admired birds that doesn't fit goes on below" {
  var house = House(162)
  for line in ["next", "next", "next", "toy basil mirror", "drill basil"] {
    _ = house.type_line(line)
  }

  expect house.type_line("house").first_items(6) == [
    "Cage       Bird      Leaves  Firm  Strays  Notes          Admires",
    "1 parlor   Bradshaw  day 9   4/4   0                      Basil! Biscuit!",
    "                                                          Button Polly",
    "2 parlor   Basil     day 9   4/4   0       mirror lesson  Bradshaw! Biscuit!",
    "                                                          Button Polly",
    "3 parlor   Biscuit   day 12  4/4   0                      Bradshaw! Basil!",
  ]
}

// Button's bill after a lesson on each of her last two days, alone and with the bell.
fn bill_after(first: Str, second: Str) -> Text {
  orders: List<Text> = [
    "move button attic",
    "toy button bell",
    "teach button {first}",
    "next",
    "teach button {second}",
  ]
  var house = season_after(8)
  for line in orders { _ = house.type_line(line) }
  house.type_line("next").first_where(line => line.contains("Miss Honeywell pays"))?.trim() else ""
}

const one_stray = "4 stars. Miss Honeywell pays £30, tips £34 and would book again."

test "a symbol beside an emoji doesn't make a second stray" {
  expect bill_after(each("*🦜*", "★🦜★"), "🦜") == one_stray
}

test "a coax joins at an emoji that has marks beside it, but not at one of a run" {
  expect coaxed("Go ★🦜★ go", "🦜 now") == `"Go ★🦜 now"`
  expect coaxed("Go 🦜,🐶 go", "🐶 now") == `"Go 🦜,🐶 now"`
  expect coaxed("Go 🦜🐶 go", "🐶 now") == no_joint
}

test "a Turkish capital makes no other word, but the dotless i is another letter" {
  expect bill_after("\u{130}yi geceler", "iyi geceler") == one_stray
  expect bill_after("Işık var", "ışık var")
    == "3 stars. Miss Honeywell pays £30, tips £28 and would book again."
  expect coaxed("Sana iyi günler", "\u{130}yi akşamlar") == `"Sana iyi akşamlar"`
  expect view_of("teach button G\u{130}N") == purple_at_gin
}
