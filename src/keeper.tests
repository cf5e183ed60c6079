// Helpers for the tests that play the game as its keeper does, by typing lines.
import ./commands
import ./house { House }

pub data Game { house: House }

// A game after some days with no orders, and then these lines. With seed 1, cages 1 to 4 open with
// Lucky, Button, Polly and Doom. With seed 3, they open with Captain, Aspirin, Button and Doom.
pub fn Game.new(seed: Int, days: Int = 0, lines: [Str] = []) -> Game {
  var game = Game { house: House(seed) }
  game.pass_days(days)
  game.type_lines(lines)
  game
}

// Miss Honeywell comes for Button tonight. She'd love to hear "rainbow", and can't abide "damn",
// "hate" or "gin".
pub fn buttons_last_day(lines: [Str] = []) -> Game { Game(seed: 1, days: 9, lines: lines) }

pub fn button_alone() -> Game { buttons_last_day(["move button attic", "toy button bell"]) }

// Doom's phrases from home are at 50. His strays are "He looks so peaceful in a tie." (67), "Life
// is so peaceful in a tie." (34) and "I am sorry for your loss." (19).
pub fn doom_alone() -> Game {
  Game(seed: 1, days: 5, lines: ["move doom attic", "toy doom bell"])
}

pub fn Game.type_line(edit self, line: Str) -> List<Text> {
  commands.respond(edit @house, line).lines
}

pub fn Game.type_lines(edit self, lines: [Str]) {
  for line in lines { _ = @type_line(line) }
}

pub fn Game.pass_days(edit self, days: Int) {
  for _ in 0..days { _ = @type_line("next") }
}

// The reply, with its lines run together.
pub fn Game.reply_to(edit self, line: Str) -> Text {
  @type_line(line).map(row => copy row.trim()).join(" ")
}

// The lines under "Strays" in a look at the bird.
pub fn Game.strays_of(edit self, name: Str) -> List<Text> {
  lines = @type_line("look {name}")
  copy lines[(lines.find("Strays") else return []) + 1..]
}

// There's no `reaction` unless the bird recites the lesson just as it was typed.
pub data Pickup { reaction: Text?, bill: Text }

// Teaches a bird on its last day, and returns what its owner makes of that.
pub fn Game.pickup_after(take self, name: Str, lesson: Str) -> Pickup {
  _ = @type_line("teach {name} {lesson}")
  story = @type_line("next").join("\n")
  (_, some(scene)) = story.cut_text(" comes for {name}, ") else panic("it goes home tonight")
  bill = scene.lines().first_where(line => line.contains(" pays ")) else panic("there's a bill")
  after_lesson = scene.cut_text("{name}: \"{lesson}\"\n").1
  Pickup { reaction: after_lesson.map(rest => copy rest.lines()[0].trim()), bill: bill.trim() }
}
