// Reading what the keeper types. What an order then does is tested with its subject.
import ./keeper { Game, doom_alone }

test "an order is confirmed for each bird that it changes" {
  var game = Game(seed: 3)
  expect game.type_line("MOVE  Captain Attic ") == ["Captain is in cage 7 in the attic."]
  expect game.type_line("move doom 7")
    == ["Captain is in cage 4 in the kitchen.", "Doom is in cage 7 in the attic."]
  expect game.type_line("toy a bell") == ["Aspirin is in cage 2 in the parlor, with the bell."]
  expect game.type_line("toy b bell")
    == ["Aspirin is in cage 2 in the parlor.", "Button is in cage 3 in the parlor, with the bell."]
  expect game.type_line("toy b none") == ["Button is in cage 3 in the parlor."]
  expect game.type_line("cover b") == ["Button is in cage 3 in the parlor, covered."]
  expect game.type_line("uncover b") == ["Button is in cage 3 in the parlor."]
}

test "a refusal says why, and changes nothing" {
  var game = Game(seed: 3, lines: ["cover doom", "drill captain", "drill aspirin"])
  (line, reply) = each(
    ("sing", `That isn't a command. "help" lists them.`),
    ("next week", "Type it like this: next"),
    ("cover", "Type it like this: cover BIRD"),
    ("cover captain twice", "Type it like this: cover BIRD"),
    ("teach captain", "Type it like this: teach BIRD PHRASE"),
    ("cover polly", "No bird of that name is here."),
    ("move doom parlor", "That room is full. Name a cage to trade places with the bird in it."),
    ("move doom 0", "Name a cage from 1 to 8, or a room: parlor, kitchen or attic."),
    ("move doom 9", "Name a cage from 1 to 8, or a room: parlor, kitchen or attic."),
    ("toy doom drum", "The toys are the mirror, bell and puzzle."),
    ("drill doom", "You can't teach a bird under a cover."),
    ("drill button", "You've no time for another lesson today, unless you cancel one."),
    (`teach captain ""`, "A phrase needs at least one word."),
    ("teach captain \u{1b}[2J", "No parrot can pronounce a control character."),
  )

  var untouched = copy game.house
  expect game.type_line(line) == [reply] and game.house.birds == untouched.birds
  expect game.house.play_day() == untouched.play_day()
}

test "a name that fits two birds is asked about" {
  var game = Game(seed: 3, days: 8)
  expect game.type_line("cover b") == ["Do you mean Button or Byron?"]
}

test "a blank line does nothing, and one that isn't text is refused" {
  var game = Game(seed: 3)
  expect game.type_line(" \t").is_empty() and game.house.day == 1
  expect respond(edit game.house, [0xff]).lines == ["That line isn't UTF-8 text."]
}

const coax_form = "Type it like this: coax BIRD NUMBER PHRASE"

test "a coax that's refused says why, and leaves today's lesson as it was" {
  var game = doom_alone()
  _ = game.type_line("drill doom")
  (line, reply) = each(
    ("coax doom 4 so what", "Doom has no stray 4."),
    ("coax doom 0 so what", "Doom has no stray 0."),
    ("coax doom 18446744073709551617 so what", "Doom has no stray 18446744073709551617."),
    ("coax doom 1 He sings", "Those two have no word to join at."),
    ("coax doom 1 quite so", "Those two have no word to join at."),
    ("coax doom 1 SO peaceful in a tie!", "That would leave the stray as it is."),
    ("coax doom so what", coax_form),
    ("coax doom 1", coax_form),
    ("coax doom", coax_form),
    ("coax", coax_form),
    ("coax 1 so what", coax_form),
    ("coax doom +1 so what", coax_form),
    ("coax doom -1 so what", coax_form),
    ("coax doom 1. so what", coax_form),
    ("coax captain 1 so what", "No bird of that name is here."),
    ("coax doom 1 ?!", "A phrase needs at least one word."),
    ("coax doom 1 so \u{1b}[2J", "No parrot can pronounce a control character."),
  )

  before = copy game.house.birds
  expect game.type_line(line) == [reply] and game.house.birds == before
}

test "a coax with several faults is refused for the first" {
  var game = Game(seed: 1, days: 5, lines: ["cover doom"])
  expect game.type_line("coax zed x y") == [coax_form]
  expect game.type_line("coax zed 9 ?!") == ["No bird of that name is here."]
  expect game.type_line("coax doom 9 ?!") == ["Doom has no stray 9."]
  expect game.type_line("coax doom 1 ?!") == ["A phrase needs at least one word."]
  expect game.type_line("coax doom 1 He sings") == ["Those two have no word to join at."]
}

test "a coax is read like any order, and its number may have zeros before it" {
  var game = doom_alone()
  expect game.type_line("COAX  Do\t002  “so what”")[2]
    == `  It will turn "Life is so peaceful in a tie." into "Life is so what"`
}
