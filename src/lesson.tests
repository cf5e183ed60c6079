import ./keeper { Game, button_alone, buttons_last_day, doom_alone }
import ./phrase { known }

fn coax(stray: Str, said: Str) -> Coax {
  expected = Expectations { vocabulary: [known("Let us pray.")], sore_words: ["rum"], wish: "amen" }
  Coax(known(stray), known(said), expected)
}

fn turned(stray: Str, said: Str) -> Text { coax(stray, said).turned.quoted() }

test "a coax joins at the stray's earliest word that will do, and where the ending first has it" {
  expect turned("Run, you damn donkey!", "you little rainbow!") == `"Run, you little rainbow!"`
  expect turned("He looks so peaceful in a tie.", "a tie so pretty, so new")
    == `"He looks so pretty, so new"`
  expect turned("Mind the gap.", "gap years") == `"Mind the gap years"`
  expect turned("Go, go away", "go home") == `"Go, go home"`
}

test "a coax doesn't join at the stray's first word, the ending's last, a mark or a word's part" {
  (stray, said) = each(
    ("He looks so peaceful", "He sings"),
    ("He looks so peaceful", "quite so"),
    ("Rum", "rum punch"),
    ("Tea & cake", "& ruin"),
    ("An old sea-dog barks", "sea view"),
  )

  expect coax(stray, said) fails :no_joint
}

test "a coax has to change the stray's words" {
  expect coax("Life is so peaceful.", each("SO peaceful!", "It is - so peaceful")) fails :no_change
}

test "a coax earns a peanut just if the owner would love the result or know it from home" {
  expect coax("Let us drink rum", "us pray").earns_peanut
  expect coax("Let us drink rum", "us say amen").earns_peanut
  expect coax("Amen to rum", "Rum, to that").earns_peanut
  expect not coax("Let us drink rum", "Amen, us sing").earns_peanut
  expect not coax("Rum for us all", "us say amen").earns_peanut
}

type Letter = a | b | c
type Letters = List<Letter> where it.size > 0

fn spelled(letters: [Letter]) -> Text { letters.map(letter => copy letter.name).join(" ") }

// A slow model of a coax's result, found by trying every pair of places in order.
fn joined_slowly(stray: [Letter], said: [Letter]) -> List<Letter>? {
  for leave in 1..stray.size {
    for enter in 0..said.size - 1 {
      if stray[leave] == said[enter] { return stray[..leave] + said[enter..] }
    }
  }

  none
}

test "a coax matches a slow search" (stray: Letters, said: Letters) {
  match joined_slowly(stray, said) {
    none => expect coax(spelled(stray), spelled(said)) fails :no_joint
    some(same) if same == stray => expect coax(spelled(stray), spelled(said)) fails :no_change
    some(other) => expect turned(spelled(stray), spelled(said)) == "\"{spelled(other)}\""
  }
}

// The rest of these tests play the game.

test "any phrase can be taught, and a lesson can be called off" {
  var game = Game(seed: 3)
  expect game.type_line("teach captain Où est la Mer? 🌊") == [
    "Captain is in cage 1 in the parlor.",
    `  Today's lesson: "Où est la Mer? 🌊"`,
    "  Mr Flint would count it as a stray.",
  ]

  _ = game.type_line("teach doom Cheer up")
  expect game.type_line("cancel doom") == ["Doom is in cage 4 in the kitchen."]

  day = game.type_line("next").join("\n")
  expect day.contains(`You, to Captain: "Où est la Mer? 🌊"`) and not day.contains("Cheer up")
}

test "a lesson is shown with how the owner would take it" {
  var game = buttons_last_day()
  (order, view) = each(
    ("teach button Two rainbows", "  Miss Honeywell would count it as a stray."),
    ("teach button Rainbow-gin", `  Miss Honeywell would turn purple at "gin".`),
    ("teach button The rainbow's end", "  Miss Honeywell would love it."),
    ("drill button", "  Miss Honeywell would know it from home."),
  )

  expect game.type_line(order)[2..] == [view]
  expect game.type_line("look button")[2] == view
  expect game.type_line("move lucky 2").last() == view
}

test "a lesson is judged alone, even if the bird already has a phrase for the wish" {
  var game = Game(seed: 1, lines: ["teach button Rainbow", "next"])
  expect game.type_line("teach button My rainbow").last() == "  Miss Honeywell would love it."
}

fn Game.firm_phrases_of_doom(self) -> Int {
  doom = @house.birds.first_where(bird => bird.guest == :doom) else panic("he stays until day 11")
  doom.mind.arrived_with.count(own => doom.mind.strength_of(own) >= 50)
}

test "drills make shaky phrases from home firm again, one at a time" {
  var game = Game(seed: 3, lines: ["cover doom"])
  game.pass_days(6)
  game.type_lines(["uncover doom", "toy doom bell"])
  for drills in 0..4 {
    expect game.firm_phrases_of_doom() == drills
    game.type_lines(["drill doom", "next"])
  }

  expect game.firm_phrases_of_doom() == 4
}

test "a coax turns a stray that would offend into a wish come true" {
  var game = button_alone()
  shown: List<Text> = [
    "Button is in cage 7 in the attic, with the bell.",
    `  Today's lesson: "you little rainbow!"`,
    `  It will turn "Run, you damn donkey!" into "Run, you little rainbow!"`,
    "  Miss Honeywell would love it.",
  ]

  expect game.type_line("coax button 1 you little rainbow!") == shown
  expect game.type_line("look button").first_items(4) == shown

  story = game.reply_to("next")
  expect story.contains(
    `You, to Button: "you little rainbow!" (Button turns "Run, you damn donkey!" into `
      + `"Run, you little rainbow!"; Button earns a peanut)`
  )
  expect story.contains(`Button: "Run, you little rainbow!" Miss Honeywell claps.`)
  expect not story.contains(`Button: "Run, you damn donkey!"`)
  expect story.contains("5 stars. Miss Honeywell pays")
}

test "a coax mends a spliced phrase from home" {
  var game = doom_alone()
  expect game.type_line("coax doom 2 so unfair.")[2..] == [
    `  It will turn "Life is so peaceful in a tie." into "Life is so unfair."`,
    "  Kevin would know it from home.",
  ]

  story = game.reply_to("next")
  expect story.contains("Doom earns a peanut") and not story.contains("Doom drops")
  expect game.type_line("look doom").last_items(7) == [
    `  #####.....  44 shaky "You are not my real dad!"`,
    `  #####.....  44 shaky "I hate this house."`,
    `  #####.....  44 shaky "Get out of my room!"`,
    `  ########## 100 firm  "Life is so unfair."`,
    "Strays",
    `  ######....  57 firm  1. "He looks so peaceful in a tie."`,
    `  #.........   9 shaky 2. "I am sorry for your loss."`,
  ]
}

test "a coax muddles a strong stray, which can be traced until it fades" {
  var game = doom_alone()
  expect game.type_line("coax doom 1 so very tired").last() == "  Kevin would count it as a stray."

  story = game.reply_to("next")
  expect story.contains(
    `(Doom turns "He looks so peaceful in a tie." into "He looks so very tired")`
  )
  expect not story.contains("peanut") and not story.contains("Doom drops")
  expect game.strays_of("doom") == [
    `  ###.......  24 shaky 1. "Life is so peaceful in a tie."`,
    `  #.........  10 shaky 2. "He looks so very tired"`,
    `  #.........   9 shaky 3. "I am sorry for your loss."`,
  ]

  expect game.type_line("trace doom").last_items(5) == [
    `"He looks so very tired"`,
    `  Day 3: Morris arrived knowing "He looks so peaceful in a tie."`,
    `  Day 4: Doom copied Morris's "He looks so peaceful in a tie."`,
    `  Day 6: Doom heard you teach "so very tired"`,
    `  Day 6: Doom spliced two at "so" to make "He looks so very tired"`,
  ]

  expect game.type_line("next").has(`  Doom drops "He looks so very tired"`)
}

const untouched_stray = `  ######....  57 firm  1. "He looks so peaceful in a tie."`

test "a second coax replaces the first" {
  var game = doom_alone()
  expect game.type_line("coax doom 1 a tie so pretty, so new")[2..] == [
    `  It will turn "He looks so peaceful in a tie." into "He looks so pretty, so new"`,
    `  Kevin would turn purple at "pretty".`,
  ]

  _ = game.type_line("coax doom 3 sorry about that")
  expect game.house.lessons_left() == 1
  _ = game.type_line("next")
  expect game.strays_of("doom") == [
    untouched_stray,
    `  ###.......  24 shaky 2. "Life is so peaceful in a tie."`,
    `  #.........   9 shaky 3. "I am sorry about that"`,
  ]
}

test "a coax takes one of the day's lessons, and a cover calls it off" {
  var game = doom_alone()
  game.type_lines(["drill lucky", "drill polly"])
  expect game.type_line("coax doom 1 so what")
    == ["You've no time for another lesson today, unless you cancel one."]

  _ = game.type_line("cancel polly")
  expect game.type_line("coax doom 1 so what").has(`  Today's lesson: "so what"`)
  expect game.house.lessons_left() == 0
  _ = game.type_line("cover doom")
  expect game.type_line("coax doom 1 so what") == ["You can't teach a bird under a cover."]
  _ = game.type_line("next")
  expect game.strays_of("doom")[0] == untouched_stray
}

test "a coax into a stray that the bird knows leaves just that one, no stronger" {
  var game = Game(seed: 1, lines: ["move doom attic", "toy doom bell"])
  for lesson in ["teach doom Go to bed", "teach doom Go to town", "coax doom 1 to bed"] {
    game.type_lines([lesson, "next"])
  }

  expect game.strays_of("doom") == [`  ######....  55 firm  1. "Go to bed"`]
}
