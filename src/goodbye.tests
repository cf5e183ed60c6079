import random
import ./bird { Sound }
import ./fittings { Cage, Toy }
import ./keeper { Game }
import ./mind { Saying }
import ./phrase { known }

// Polly, Deacon, Morris and Lucky all admire Captain on sight, and Doom doesn't.
fn captain() -> Bird { Bird(:captain, 2, 1) }

const catchphrase = "Hand over the rum!"

// A bird that has overheard this from one that it doesn't admire, and so hasn't learned it.
fn having_heard(text: Str, guest: Guest, cage: Cage) -> Bird {
  var bird = Bird(guest, cage, 1), rng = random.new(0)
  sound = Sound { room: bird.room(), voice: :bird(:byron), saying: Saying { phrase: known(text) } }
  _ = bird.hear(sound, 1, edit rng)
  bird
}

fn calls(admirer: Guest) -> Goodbye { Goodbye { admirer, call: known(catchphrase) } }
fn watches(admirer: Guest) -> Goodbye { Goodbye { admirer, call: none } }

fn goodbyes_from(bird: Bird) -> List<Goodbye> { to(captain(), [captain(), bird], [:captain]) }

test "admirers call in order of cage, whether or not their idol is covered" {
  var idol = captain()
  idol.is_covered = each(false, true)
  birds = [having_heard(catchphrase, :polly, 3), idol, having_heard(catchphrase, :lucky, 1)]
  expect to(idol, birds, [:captain]) == [calls(:lucky), calls(:polly)]
}

test "there's no goodbye from under a cover, from another room or without admiration" {
  var covered = having_heard(catchphrase, :polly, 1)
  covered.is_covered = true
  expect goodbyes_from(covered).is_empty()
  expect goodbyes_from(having_heard(catchphrase, :polly, each(4, 8))).is_empty()
  expect goodbyes_from(having_heard(catchphrase, :doom, 1)).is_empty()
}

test "there's no goodbye from a bird that goes home the same evening" {
  birds = [captain(), having_heard(catchphrase, :polly, 1), having_heard(catchphrase, :lucky, 3)]
  expect to(captain(), birds, [:captain, :polly]) == [calls(:lucky)]
}

test "an admirer with the bell only watches, and the other toys make no difference" {
  var polly = having_heard(catchphrase, :polly, 1)
  polly.toy = each(Toy.all)
  expect goodbyes_from(polly) == [if polly.toy == :bell { watches(:polly) } else { calls(:polly) }]
}

test "an admirer only watches once it's sulking" {
  var polly = having_heard(catchphrase, :polly, 1)
  _ = polly.sleep([])
  expect goodbyes_from(polly) == [calls(:polly)]
  _ = polly.sleep([])
  expect polly.is_sulking() and goodbyes_from(polly) == [watches(:polly)]
}

test "an admirer calls only if it has every word, from home or from anything that it has heard" {
  expect goodbyes_from(Bird(:polly, 1, 1)) == [watches(:polly)]
  expect goodbyes_from(having_heard("Rum, over the HAND", :polly, 1)) == [calls(:polly)]

  // Lucky brings "the" from home, and Polly doesn't.
  expect goodbyes_from(having_heard("Hand over rum", :lucky, 1)) == [calls(:lucky)]
  expect goodbyes_from(having_heard("Hand over rum", :polly, 1)) == [watches(:polly)]
}

test "a catchphrase outlasts its bird's memory of it" {
  var idol = captain()
  for _ in 0..14 { _ = idol.sleep([]) }
  expect idol.mind.memories.is_empty()
  expect to(idol, [idol, having_heard(catchphrase, :polly, 1)], [:captain]) == [calls(:polly)]
}

// The rest of these tests play the game.

// Plays the day, and returns the lines that follow the bill at each of its pickups.
fn Game.next_goodbyes(edit self) -> List<List<Text>> {
  scenes = @type_line("next").join("\n").split_text("\n\n").filter(part => part.starts_with("--- "))
  scenes.map(scene => {
    lines = scene.lines().map(line => copy line)
    bill = lines.find_where(line => line.contains(" pays £")) else panic("each pickup has a bill")
    copy lines[bill + 1..]
  })
}

const lucky_calls = `    Lucky calls after Polly: "Polly wants a cracker!"`
const button_calls = `    Button calls after Polly: "Polly wants a cracker!"`

test "admirers call a departing bird's catchphrase, and don't learn it" {
  var game = Game(seed: 1, days: 6)
  bill = "  2 stars. Granny Moss pays £21, tips £16 and won't be back."
  expect game.type_line("next").join("\n").contains("{bill}\n{lucky_calls}\n{button_calls}\n\n")

  strays = game.strays_of("lucky")
  expect strays.map(line => line.words().get(1)?.to_int() else 0) == [57, 39, 33, 9]
  expect not strays.any(line => line.contains("Polly wants a cracker!"))
}

test "goodbyes come in order of cage, and the puzzle doesn't stop one" {
  var game = Game(seed: 1, days: 6, lines: ["move lucky 2", "toy lucky puzzle"])
  expect game.next_goodbyes() == [[button_calls, lucky_calls]]
}

test "an admirer with the bell watches, and a covered one has no goodbye" {
  var game = Game(seed: 1, days: 6, lines: ["toy lucky bell", "cover button"])
  expect game.next_goodbyes() == [["    Lucky watches Polly go."]]
}

test "a covered bird gets goodbyes, but only from its own room" {
  var game = Game(seed: 1, days: 6, lines: ["move lucky attic", "cover polly"])
  expect game.next_goodbyes() == [[button_calls]]
}

test "each of an evening's pickups has its own goodbyes" {
  var game = Game(seed: 1, days: 9)
  expect game.next_goodbyes() == [
    [`    Lucky calls after Button: "We do not bite our friends."`],
    [`    Morris calls after Doom: "You are not my real dad!"`],
  ]
}

test "birds that go home on the same evening don't say goodbye to each other" {
  var game = Game(seed: 3, days: 6)
  expect game.next_goodbyes() == [
    [`    Button calls after Captain: "Hand over the rum!"`],
    [`    Button calls after Aspirin: "This will only hurt a little."`],
  ]
}

test "a sulking admirer watches, and one whose admiration has worn off has no goodbye" {
  var game = Game(seed: 3, days: 2, lines: ["cover button"])
  game.pass_days(4)
  _ = game.type_line("uncover button")
  expect game.next_goodbyes() == [[], ["    Button watches Aspirin go."]]
}

// Doom admires Aspirin on sight, but has been in the kitchen all week. Aspirin has the bell, so he
// says nothing on his last day.
test "an admirer watches unless it has heard the catchphrase's words, even on the last day" {
  var game = Game(seed: 3, days: 6)
  game.type_lines(["move doom 3", "toy aspirin bell"])
  var taught = copy game
  expect game.next_goodbyes() == [[], ["    Doom watches Aspirin go."]]

  _ = taught.type_line("teach captain A little hurt will only help this")
  expect taught.next_goodbyes()
    == [[], [`    Doom calls after Aspirin: "This will only hurt a little."`]]
}
