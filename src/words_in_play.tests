// What counts as a word, as the keeper meets it in lessons, coaxes and pickups.
import ./keeper { Game, buttons_last_day }

const granted = "Mr Flint claps. That's just what was asked for!"
const one_stray = "4 stars. Miss Honeywell pays £30, tips £34 and would book again."
const purple_at_gin = `Miss Honeywell would turn purple at "gin".`
const no_joint = "Those two have no word to join at."

// Mr Flint comes for Captain on day 7. He'd love to hear "sea", and can't abide "police".
fn captains_last_day() -> Game { Game(seed: 3, days: 6) }

// What the keeper is told of the owner, for an order on the first day.
fn view_of(order: Str) -> Text {
  var game = Game(seed: 1)
  game.type_line(order).last()?.trim() else ""
}

// Teaches Button a stray on the first day and coaxes it on the second. Returns what it will turn
// into, or else the refusal.
fn coaxed(stray: Str, said: Str) -> Text {
  var game = Game(seed: 1, lines: ["teach button {stray}", "next"])
  reply = game.type_line("coax button 1 {said}")
  reply.get(2)?.strip_prefix("  It will turn \"{stray}\" into ") else reply[0]
}

// Button's bill after a lesson on each of her last two days, alone and with the bell.
fn bill_after(first: Str, second: Str) -> Text {
  var game = Game(seed: 1, days: 8, lines: ["move button attic", "toy button bell"])
  game.type_lines(["teach button {first}", "next"])
  game.pickup_after("Button", second).bill
}

// Where a word ends.

test "an owner hears a word that a dash, an ellipsis or a comma ties to the next" {
  lesson = each("The sea—my home!", "The sea...my home", "Sun,sea,sand")
  expect captains_last_day().pickup_after("Captain", lesson).reaction == granted
  expect captains_last_day().pickup_after("Captain", "Police—help!").reaction
    == `Mr Flint turns purple at the word "police".`
}

test "an owner hears a wish that a mark or an emoji ties to the next word" {
  lesson = each(
    "Rainbow‼\u{fe0f}Yay",
    "Rainbow\u{2012}Yay",
    "Rainbow\u{2e3a}Yay",
    "Rainbow(s)",
    `"Rainbow"-coloured socks`,
    "Rainbow\u{60c}yay",
  )

  expect buttons_last_day().pickup_after("Button", lesson).bill
    == "4 stars. Miss Honeywell pays £30, tips £36 and would book again."
}

test "a mark or an emoji between words hides neither a sore word nor a phrase from home" {
  lesson = each(
    "Gin&tonic",
    "gin+tonic",
    "gin‼\u{fe0f}now",
    "gin\u{2139}\u{fe0f}now",
    "gin#\u{fe0f}\u{20e3}now",
  )

  expect view_of("teach button {lesson}") == purple_at_gin
  expect view_of("teach doom I hate‼\u{fe0f}this house") == "Kevin would know it from home."
}

test "an emoji or an invisible character beside a word doesn't hide it from the owner" {
  lesson = each("I love the sea❤️", "The sea\u{200b} is calm")
  expect captains_last_day().pickup_after("Captain", lesson).reaction == granted
}

test "one full stop by itself doesn't part words" {
  expect buttons_last_day().pickup_after("Button", "Rainbow.Yay").bill
    == "2 stars. Miss Honeywell pays £30, tips £20 and won't be back."
  expect view_of("teach button {each("ginger", "g.i.n.")}")
    == "Miss Honeywell would count it as a stray."
}

test "a coax joins at a word in Chinese quotation marks, but not inside a compound or a number" {
  expect coaxed("我爱「大海」啊", "大海，真美") == `"我爱「大海，真美"`
  expect coaxed("Old sea-dog Sam", "sea ahoy") == no_joint
  expect coaxed("Pay 1,000 now", "000 more") == no_joint
}

// Which spellings are the same word.

test "a phrase from home is known with any apostrophe" {
  apostrophe = each("'", "\u{2019}", "\u{2018}", "\u{2bc}", "\u{b4}", "`")
  var game = Game(seed: 1, days: 6)
  expect game.type_line("teach polly Who{apostrophe}s a pretty girl, then?").last()
    == "  Granny Moss would know it from home."
  expect game.reply_to("next")
    .contains("3 stars. Granny Moss pays £21, tips £28 and would book again.")
  expect view_of("teach button gin{apostrophe}s") == purple_at_gin
}

test "a coax joins at a compound, whichever hyphen it has" {
  expect coaxed("Old sea-dog Sam", "sea\u{2011}dog ahoy") == `"Old sea-dog ahoy"`
}

test "a Turkish capital makes no other word, but the dotless i is another letter" {
  expect bill_after("\u{130}yi geceler", "iyi geceler") == one_stray
  expect bill_after("Işık var", "ışık var")
    == "3 stars. Miss Honeywell pays £30, tips £28 and would book again."
  expect coaxed("Sana iyi günler", "\u{130}yi akşamlar") == `"Sana iyi akşamlar"`
  expect view_of("teach button G\u{130}N") == purple_at_gin
}

// Bare marks.

test "marks that stand alone are shown as typed, and don't make a phrase from home a stray" {
  var game = Game(seed: 1)
  lesson = each("I hate this house !", "- I hate - this house !")
  expect game.type_line("teach doom {lesson}").has("  Today's lesson: \"{lesson}\"")
  _ = game.type_line("next")
  known = game.type_line("look doom")
  expect known.has(`  ########## 100 firm  "I hate this house."`)
  expect not known.any(line => line.contains(lesson))
}

test "a lesson of nothing but marks is refused as blank, and an emoji isn't" {
  var game = Game(seed: 1)
  expect game.type_line("teach doom {each("?!", "- & -")}") == ["A phrase needs at least one word."]
  expect game.house.lessons_left() == 2
  expect game.type_line("teach doom 🦜").has(`  Today's lesson: "🦜"`)
}

test "Braille is bare marks, and a direction mark is a control character" {
  expect view_of("teach doom ⠓⠊") == "A phrase needs at least one word."
  expect view_of("teach doom hi\u{200f}there") == "No parrot can pronounce a control character."
}

test "an apostrophe that Unicode calls a letter is no word" {
  expect view_of("teach button \u{2bc}") == "A phrase needs at least one word."
}

// Emoji.

test "a lesson in one emoji isn't taken for a lesson in another" {
  var game = Game(seed: 3, lines: ["teach doom ❤️", "next", "teach doom ☠️", "next"])
  known = game.type_line("look doom").join("\n")
  expect known.contains(`"❤️"`) and known.contains(`"☠️"`)
}

test "an emoji is only a mark unless a space parts it from the letters" {
  expect view_of("teach doom I hate this house🦜,🐶") == "Kevin would know it from home."
  expect view_of("teach doom I hate this house🦜, 🐶") == "Kevin would count it as a stray."
}

test "a symbol beside an emoji doesn't make a second stray" {
  expect bill_after(each("*🦜*", "★🦜★"), "🦜") == one_stray
}

test "a coax joins at an emoji that has marks beside it, but not at one of a run" {
  expect coaxed("Go ★🦜★ go", "🦜 now") == `"Go ★🦜 now"`
  expect coaxed("Go 🦜,🐶 go", "🐶 now") == `"Go 🦜,🐶 now"`
  expect coaxed("Go 🦜🐶 go", "🐶 now") == no_joint
}
