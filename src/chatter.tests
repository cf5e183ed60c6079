import random
import ./keeper { Game }
import ./lesson { Coax }
import ./phrase { known }
import ./pickup

// Plays some days and nights, and returns all that was said.
fn live(edit birds: [Bird], days: Int, seed: Int) -> List<Remark> {
  var rng = random.new(seed), remarks = List<Remark>()
  for day in 1..=days {
    remarks.append(talk(edit birds, day, edit rng))
    for at in 0..birds.size { _ = birds[at].sleep(company_of(birds[at], birds)) }
  }

  remarks
}

fn total_strength(bird: Bird) -> Int { bird.mind.memories.sum(memory => Int(memory.strength)) }

test "a bird that's alone talks to nobody, and loses its own phrases in two weeks" (seed: Int) {
  var birds = [Bird(:polly, 1, 1), Bird(:captain, 7, 1)]
  expect live(edit birds, 14, seed).all(remark => remark.responses.is_empty())
  expect birds.all(bird => not bird.mind.memories.any(memory => memory.is_own))
}

test "the mirror keeps a lone bird's phrases alive" (seed: Int) {
  var birds = [Bird(:polly, 1, 1)]
  birds[0].toy = :mirror
  expect live(edit birds, 14, seed).all(remark => remark.is_mirrored)
  expect total_strength(birds[0]) > 0
}

test "a bird under a cover or with the bell says nothing" (seed: Int) {
  var birds = [Bird(:polly, 1, 1), Bird(:captain, 2, 1), Bird(:deacon, 3, 1)]
  birds[0].is_covered = true
  birds[1].toy = :bell
  expect live(edit birds, 5, seed).all(remark => remark.sound.voice == :bird(:deacon))
  expect birds[0].mind.heard.is_empty() and not birds[1].mind.heard.is_empty()
  expect company_of(birds[0], birds).is_empty() and company_of(birds[2], birds) == [:captain]
}

test "there's not a peep from a house of covered birds, and they turn glum" {
  var game = Game(seed: 1, lines: ["cover lucky", "cover button", "cover polly", "cover doom"])
  lines = game.type_line("next")
  expect lines[1..4] == ["=== Day 1: overheard ===", "Not a peep all day.", ""]
  for name in ["Lucky", "Button", "Polly", "Doom"] {
    expect lines.any(line => line.contains(" {name} ") and line.contains("  covered glum"))
  }

  expect game.type_line("quit") == ["You close the house before anyone has gone home."]
}

test "a bird with the bell says nothing back to its roommates" {
  var game = Game(seed: 3, lines: ["toy doom bell", "move doom 1"])
  for _ in 0..10 {
    expect not game.type_line("next").join(" ").contains("Doom says it back")
  }
}

test "a lesson is overheard in its own room only" {
  var birds = [Bird(:polly, 1, 1), Bird(:captain, 2, 1), Bird(:deacon, 7, 1)]
  birds[0].lesson = :teach(known("Abracadabra"))
  expect live(edit birds, 1, 0)[0].sound.voice == :lesson(:polly)
  expect birds[0].mind.knows(known("abracadabra"))
  expect birds.map(bird => bird.mind.heard.has("abracadabra")) == [true, true, false]
}

// Polly knows "Hand over the rum!" at 75, and is to be coaxed into "Hand over the tea".
fn coaxed_polly() -> Bird {
  var birds = [Bird(:polly, 1, 1)]
  birds[0].toy = :bell
  birds[0].lesson = :teach(known("Hand over the rum!"))
  _ = live(edit birds, 1, 0)

  expected = pickup.Expectations { vocabulary: Guest.polly.vocabulary(), sore_words: [] }
  birds[0].lesson = :coax(Coax(known("Hand over the rum!"), known("Spill the tea"), expected))
  birds[0]
}

test "a roommate takes a coax just as it would a lesson in the keeper's words" (seed: Int) {
  var coaxed = [coaxed_polly(), Bird(:captain, 2, 1)]
  var taught = copy coaxed
  taught[0].lesson = :teach(known("Spill the tea"))
  var rng = random.new(seed), same_rng = random.new(seed)
  _ = take_turn(edit coaxed, :lesson(0), 2, edit rng)
  _ = take_turn(edit taught, :lesson(0), 2, edit same_rng)
  expect coaxed[1] == taught[1] and coaxed[1].mind.heard.has("spill")
}

test "the pupil hears a coax, but learns only the result, whatever toy it has" {
  var birds = [coaxed_polly()], rng = random.new(0)
  birds[0].toy = each(fittings.Toy.all)
  _ = take_turn(edit birds, :lesson(0), 2, edit rng)
  expect birds[0].mind.heard.has("spill")
  expect birds[0].mind.strays().map(stray => stray.saying.phrase) == [known("Hand over the tea")]
}

test "a lost stray may be copied again from a later lesson, as a new phrase" {
  var strengths = Set<Int>()
  for seed in 0..20 {
    var birds = [coaxed_polly(), Bird(:captain, 2, 1)]
    birds[1].lesson = :teach(known("Hand over the rum!"))
    var rng = random.new(seed)
    for at in 0..2 { _ = take_turn(edit birds, :lesson(at), 2, edit rng) }
    strengths.add(birds[0].mind.strength_of(known("Hand over the rum!")))
  }

  expect strengths == Set.of([0, 25])
}

test "the radio plays once a day, in the kitchen" {
  var birds = [Bird(:polly, 1, 1), Bird(:captain, 4, 1)]
  played = live(edit birds, 3, 0).filter(remark => remark.sound.voice == :radio)
  expect played.map(remark => remark.sound.room) == [:kitchen, :kitchen, :kitchen]
}

test "birds who admire each other trade phrases and splice them" {
  var birds = [Bird(:captain, 1, 1), Bird(:deacon, 2, 1), Bird(:sarge, 3, 1)]
  remarks = live(edit birds, 14, each(0..10))
  expect remarks.any(remark => remark.responses.any(((_, response)) => response == :copies))
  expect remarks.any(remark => remark.splice is not none)
}

// Whether the phrase earned this bird a reaction, from a companion, the mirror or the keeper.
fn got_reaction(guest: Guest, said: phrase.Phrase, remarks: [Remark]) -> Bool {
  remarks.filter(remark => remark.sound.saying.phrase.sounds_like(said)).any(remark => {
    said_it_back = remark.responses.has((guest, :copies)) or remark.responses.has((guest, :echoes))
    match remark.sound.voice {
      :bird(speaker) if speaker == guest => remark.is_mirrored or not remark.responses.is_empty()
      :bird(_) => said_it_back
      :lesson(pupil) => pupil == guest
      :radio => false
    }
  })
}

test "a phrase fades overnight exactly when it got no reaction" (seed: Int, toy: fittings.Toy?) {
  var birds = [Bird(:polly, 4, 1), Bird(:captain, 5, 1), Bird(:deacon, 6, 1)]
  birds[0].toy = toy
  birds[1].lesson = :teach(known("Time for the rum!"))
  _ = live(edit birds, 4, seed)

  before = copy birds
  remarks = live(edit birds, 1, seed)
  for at, bird in before {
    for memory in bird.mind.memories {
      has_faded = birds[at].mind.strength_of(memory.saying.phrase) < memory.strength
      expect has_faded != got_reaction(bird.guest, memory.saying.phrase, remarks)
    }
  }
}
