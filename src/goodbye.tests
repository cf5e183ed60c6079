import random
import ./bird { Sound }
import ./fittings { Cage, Toy }
import ./mind { Saying }
import ./phrase { known }

// Polly, Deacon, Morris and Lucky all admire Captain on sight, and Doom doesn't.
fn captain() -> Bird { Bird(:captain, 2, 1) }

const catchphrase = "Hand over the rum!"

// A bird that has overheard this from one that it doesn't admire, and so hasn't learned it.
fn having_heard(text: Str, guest: Guest, cage: Cage) -> Bird {
  var bird = Bird(guest, cage, 1), rng = random.new(0)
  sound = Sound { room: bird.room(), voice: :bird(:byron), saying: Saying { phrase: known(text) } }
  _ = bird.hear(sound, 1, edit rng)
  bird
}

fn calls(admirer: Guest) -> Goodbye { Goodbye { admirer, call: known(catchphrase) } }
fn watches(admirer: Guest) -> Goodbye { Goodbye { admirer, call: none } }

fn goodbyes_from(bird: Bird) -> List<Goodbye> { to(captain(), [captain(), bird], [:captain]) }

test "admirers call in order of cage, whether or not their idol is covered" {
  var idol = captain()
  idol.is_covered = each(false, true)
  birds = [having_heard(catchphrase, :polly, 3), idol, having_heard(catchphrase, :lucky, 1)]
  expect to(idol, birds, [:captain]) == [calls(:lucky), calls(:polly)]
}

test "there's no goodbye from under a cover, from another room or without admiration" {
  var covered = having_heard(catchphrase, :polly, 1)
  covered.is_covered = true
  expect goodbyes_from(covered).is_empty()
  expect goodbyes_from(having_heard(catchphrase, :polly, each(4, 8))).is_empty()
  expect goodbyes_from(having_heard(catchphrase, :doom, 1)).is_empty()
}

test "there's no goodbye from a bird that goes home the same evening" {
  birds = [captain(), having_heard(catchphrase, :polly, 1), having_heard(catchphrase, :lucky, 3)]
  expect to(captain(), birds, [:captain, :polly]) == [calls(:lucky)]
}

test "an admirer with the bell only watches, and the other toys make no difference" {
  var polly = having_heard(catchphrase, :polly, 1)
  polly.toy = each(Toy.all)
  expect goodbyes_from(polly) == [if polly.toy == :bell { watches(:polly) } else { calls(:polly) }]
}

test "an admirer only watches once it's sulking" {
  var polly = having_heard(catchphrase, :polly, 1)
  _ = polly.sleep([])
  expect goodbyes_from(polly) == [calls(:polly)]
  _ = polly.sleep([])
  expect polly.is_sulking() and goodbyes_from(polly) == [watches(:polly)]
}

test "an admirer calls only if it has every word, from home or from anything that it has heard" {
  expect goodbyes_from(Bird(:polly, 1, 1)) == [watches(:polly)]
  expect goodbyes_from(having_heard("Rum, over the HAND", :polly, 1)) == [calls(:polly)]

  // Lucky brings "the" from home, and Polly doesn't.
  expect goodbyes_from(having_heard("Hand over rum", :lucky, 1)) == [calls(:lucky)]
  expect goodbyes_from(having_heard("Hand over rum", :polly, 1)) == [watches(:polly)]
}

test "a catchphrase outlasts its bird's memory of it" {
  var idol = captain()
  for _ in 0..14 { _ = idol.sleep([]) }
  expect idol.mind.memories.is_empty()
  expect to(idol, [idol, having_heard(catchphrase, :polly, 1)], [:captain]) == [calls(:polly)]
}
