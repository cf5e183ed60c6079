import ./keeper { Game, Pickup, button_alone, buttons_last_day, doom_alone }

test "an order is confirmed for each bird that it changes" {
  var game = Game(seed: 3)
  expect game.type_line("MOVE  Captain Attic ") == ["Captain is in cage 7 in the attic."]
  expect game.type_line("move doom 7")
    == ["Captain is in cage 4 in the kitchen.", "Doom is in cage 7 in the attic."]
  expect game.type_line("toy a bell") == ["Aspirin is in cage 2 in the parlor, with the bell."]
  expect game.type_line("toy b bell")
    == ["Aspirin is in cage 2 in the parlor.", "Button is in cage 3 in the parlor, with the bell."]
  expect game.type_line("toy b none") == ["Button is in cage 3 in the parlor."]
  expect game.type_line("cover b") == ["Button is in cage 3 in the parlor, covered."]
  expect game.type_line("uncover b") == ["Button is in cage 3 in the parlor."]
}

// Mr Flint comes for Captain on day 7. He'd love to hear "sea", and can't abide "police".
fn captains_last_day() -> Game { Game(seed: 3, days: 6) }

const granted = "Mr Flint claps. That's just what was asked for!"

test "an emoji or an invisible character beside a word doesn't hide it from the owner" {
  lesson = each("I love the sea❤️", "The sea\u{200b} is calm")
  expect captains_last_day().pickup_after("Captain", lesson).reaction == granted
}

test "an owner hears a word that a dash, an ellipsis or a comma ties to the next" {
  lesson = each("The sea—my home!", "The sea...my home", "Sun,sea,sand")
  expect captains_last_day().pickup_after("Captain", lesson).reaction == granted
  expect captains_last_day().pickup_after("Captain", "Police—help!").reaction
    == `Mr Flint turns purple at the word "police".`
}

test "a lesson in one emoji isn't taken for a lesson in another" {
  var game = Game(seed: 3, lines: ["teach doom ❤️", "next", "teach doom ☠️", "next"])
  known = game.type_line("look doom").join("\n")
  expect known.contains(`"❤️"`) and known.contains(`"☠️"`)
}

test "marks that stand alone are shown as typed, and don't make a phrase from home a stray" {
  var game = Game(seed: 1)
  lesson = each("I hate this house !", "- I hate - this house !")
  expect game.type_line("teach doom {lesson}").has("  Today's lesson: \"{lesson}\"")
  _ = game.type_line("next")
  known = game.type_line("look doom")
  expect known.has(`  ########## 100 firm  "I hate this house."`)
  expect not known.any(line => line.contains(lesson))
}

test "a lesson of nothing but marks is refused as blank, and an emoji isn't" {
  var game = Game(seed: 1)
  expect game.type_line("teach doom {each("?!", "- & -")}") == ["A phrase needs at least one word."]
  expect game.house.lessons_left() == 2
  expect game.type_line("teach doom 🦜").has(`  Today's lesson: "🦜"`)
}

test "a refusal says why, and changes nothing" {
  var game = Game(seed: 3, lines: ["cover doom", "drill captain", "drill aspirin"])
  (line, reply) = each(
    ("sing", `That isn't a command. "help" lists them.`),
    ("next week", "Type it like this: next"),
    ("cover", "Type it like this: cover BIRD"),
    ("cover captain twice", "Type it like this: cover BIRD"),
    ("teach captain", "Type it like this: teach BIRD PHRASE"),
    ("cover polly", "No bird of that name is here."),
    ("move doom parlor", "That room is full. Name a cage to trade places with the bird in it."),
    ("move doom 0", "Name a cage from 1 to 8, or a room: parlor, kitchen or attic."),
    ("move doom 9", "Name a cage from 1 to 8, or a room: parlor, kitchen or attic."),
    ("toy doom drum", "The toys are the mirror, bell and puzzle."),
    ("drill doom", "You can't teach a bird under a cover."),
    ("drill button", "You've no time for another lesson today, unless you cancel one."),
    (`teach captain ""`, "A phrase needs at least one word."),
    ("teach captain \u{1b}[2J", "No parrot can pronounce a control character."),
  )

  var untouched = copy game.house
  expect game.type_line(line) == [reply] and game.house.birds == untouched.birds
  expect game.house.play_day() == untouched.play_day()
}

test "a name that fits two birds is asked about" {
  var game = Game(seed: 3, days: 8)
  expect game.type_line("cover b") == ["Do you mean Button or Byron?"]
}

test "a blank line does nothing, and one that isn't text is refused" {
  var game = Game(seed: 3)
  expect game.type_line(" \t").is_empty() and game.house.day == 1
  expect respond(edit game.house, [0xff]).lines == ["That line isn't UTF-8 text."]
}

const coax_form = "Type it like this: coax BIRD NUMBER PHRASE"

test "a coax that's refused says why, and leaves today's lesson as it was" {
  var game = doom_alone()
  _ = game.type_line("drill doom")
  (line, reply) = each(
    ("coax doom 4 so what", "Doom has no stray 4."),
    ("coax doom 0 so what", "Doom has no stray 0."),
    ("coax doom 18446744073709551617 so what", "Doom has no stray 18446744073709551617."),
    ("coax doom 1 He sings", "Those two have no word to join at."),
    ("coax doom 1 quite so", "Those two have no word to join at."),
    ("coax doom 1 SO peaceful in a tie!", "That would leave the stray as it is."),
    ("coax doom so what", coax_form),
    ("coax doom 1", coax_form),
    ("coax doom", coax_form),
    ("coax", coax_form),
    ("coax 1 so what", coax_form),
    ("coax doom +1 so what", coax_form),
    ("coax doom -1 so what", coax_form),
    ("coax doom 1. so what", coax_form),
    ("coax captain 1 so what", "No bird of that name is here."),
    ("coax doom 1 ?!", "A phrase needs at least one word."),
    ("coax doom 1 so \u{1b}[2J", "No parrot can pronounce a control character."),
  )

  before = copy game.house.birds
  expect game.type_line(line) == [reply] and game.house.birds == before
}

test "a coax is read like any order, and its number may have zeros before it" {
  var game = doom_alone()
  expect game.type_line("COAX  Do\t002  “so what”")[2]
    == `  It will turn "Life is so peaceful in a tie." into "Life is so what"`
}

test "the help and the rules have three examples of coaxing, which do what they say" {
  var game = doom_alone()
  page = game.type_line(each("help", "rules"))
  expect page.all(line => line.size <= prose.line_width)

  var examples = 0
  for at, line in page {
    operands = line.cut_text(": coax ").1 else continue
    game = if operands.starts_with("button") { button_alone() } else { doom_alone() }
    expect game.type_line("coax {operands}")[2] == page[at + 1].replace("  turns", "It will turn")
    examples += 1
  }

  expect examples == 3
}

test "an owner hears a wish that a mark or an emoji ties to the next word" {
  lesson = each(
    "Rainbow‼\u{fe0f}Yay",
    "Rainbow\u{2012}Yay",
    "Rainbow\u{2e3a}Yay",
    "Rainbow(s)",
    `"Rainbow"-coloured socks`,
    "Rainbow\u{60c}yay",
  )

  expect buttons_last_day().pickup_after("Button", lesson).bill
    == "4 stars. Miss Honeywell pays £30, tips £36 and would book again."
}

test "one full stop by itself doesn't part words" {
  expect buttons_last_day().pickup_after("Button", "Rainbow.Yay").bill
    == "2 stars. Miss Honeywell pays £30, tips £20 and won't be back."
  expect view_of("teach button {each("ginger", "g.i.n.")}")
    == "Miss Honeywell would count it as a stray."
}

// What the keeper is told of the owner, for an order on the first day.
fn view_of(order: Str) -> Text {
  var game = Game(seed: 1)
  game.type_line(order).last()?.trim() else ""
}

const purple_at_gin = `Miss Honeywell would turn purple at "gin".`

test "a mark or an emoji between words hides neither a sore word nor a phrase from home" {
  lesson = each(
    "Gin&tonic",
    "gin+tonic",
    "gin‼\u{fe0f}now",
    "gin\u{2139}\u{fe0f}now",
    "gin#\u{fe0f}\u{20e3}now",
  )

  expect view_of("teach button {lesson}") == purple_at_gin
  expect view_of("teach doom I hate‼\u{fe0f}this house") == "Kevin would know it from home."
}

// Teaches Button a stray on the first day and coaxes it on the second. Returns what it will turn
// into, or else the refusal.
fn coaxed(stray: Str, said: Str) -> Text {
  var game = Game(seed: 1, lines: ["teach button {stray}", "next"])
  reply = game.type_line("coax button 1 {said}")
  reply.get(2)?.strip_prefix("  It will turn \"{stray}\" into ") else reply[0]
}

const no_joint = "Those two have no word to join at."

test "a coax joins at a word in Chinese quotation marks, but not inside a compound or a number" {
  expect coaxed("我爱「大海」啊", "大海，真美") == `"我爱「大海，真美"`
  expect coaxed("Old sea-dog Sam", "sea ahoy") == no_joint
  expect coaxed("Pay 1,000 now", "000 more") == no_joint
}

test "a phrase from home is known with any apostrophe" {
  apostrophe = each("'", "\u{2019}", "\u{2018}", "\u{2bc}", "\u{b4}", "`")
  var game = Game(seed: 1, days: 6)
  expect game.type_line("teach polly Who{apostrophe}s a pretty girl, then?").last()
    == "  Granny Moss would know it from home."
  expect game.reply_to("next")
    .contains("3 stars. Granny Moss pays £21, tips £28 and would book again.")
  expect view_of("teach button gin{apostrophe}s") == purple_at_gin
}

test "an apostrophe that Unicode calls a letter is no word" {
  expect view_of("teach button \u{2bc}") == "A phrase needs at least one word."
}

test "a coax joins at a compound, whichever hyphen it has" {
  expect coaxed("Old sea-dog Sam", "sea\u{2011}dog ahoy") == `"Old sea-dog ahoy"`
}

// Button's bill after a lesson on each of her last two days, alone and with the bell.
fn bill_after(first: Str, second: Str) -> Text {
  var game = Game(seed: 1, days: 8, lines: ["move button attic", "toy button bell"])
  game.type_lines(["teach button {first}", "next"])
  game.pickup_after("Button", second).bill
}

const one_stray = "4 stars. Miss Honeywell pays £30, tips £34 and would book again."

test "a symbol beside an emoji doesn't make a second stray" {
  expect bill_after(each("*🦜*", "★🦜★"), "🦜") == one_stray
}

test "a coax joins at an emoji that has marks beside it, but not at one of a run" {
  expect coaxed("Go ★🦜★ go", "🦜 now") == `"Go ★🦜 now"`
  expect coaxed("Go 🦜,🐶 go", "🐶 now") == `"Go 🦜,🐶 now"`
  expect coaxed("Go 🦜🐶 go", "🐶 now") == no_joint
}

test "a Turkish capital makes no other word, but the dotless i is another letter" {
  expect bill_after("\u{130}yi geceler", "iyi geceler") == one_stray
  expect bill_after("Işık var", "ışık var")
    == "3 stars. Miss Honeywell pays £30, tips £28 and would book again."
  expect coaxed("Sana iyi günler", "\u{130}yi akşamlar") == `"Sana iyi akşamlar"`
  expect view_of("teach button G\u{130}N") == purple_at_gin
}
