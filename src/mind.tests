import random
import ./phrase { known }
import ./pickup

fn polly() -> Mind { Mind.new(:polly, [known("Polly wants a cracker!")], 1) }

fn Mind.overhear(edit self, text: Str) {
  @hear(Saying { phrase: known(text) }, :companion(:captain), 2)
}

fn Mind.strengths(self) -> List<Int> { @memories.map(memory => Int(memory.strength)) }

test "a bird remembers only what it learns, and only once" {
  var mind = polly()
  mind.hear(Saying { phrase: known("Mind the gap.") }, none, 2)
  expect not mind.knows(known("Mind the gap."))

  mind.overhear("Hand over the rum!")
  mind.overhear("hand over the RUM")
  expect mind.strengths() == [80, 25]
  expect mind.memories[1].saying.history.map(step => step.source) == [:companion(:captain)]
}

test "a stray phrase fades faster than the bird's own, and both are forgotten in the end" {
  var mind = polly(), forgotten_on = List<(Int, Text)>()
  mind.overhear("Hand over the rum!")
  for night in 1..=20 {
    for memory in mind.sleep() { forgotten_on.push((night, memory.saying.phrase.quoted())) }
  }

  expect forgotten_on == [(3, `"Hand over the rum!"`), (14, `"Polly wants a cracker!"`)]
  expect mind.memories.is_empty()
}

test "a reaction strengthens a phrase, and holds it for one night" {
  var mind = polly()
  mind.overhear("Hand over the rum!")
  mind.reward(known("Hand over the rum!"), :reaction)
  _ = mind.sleep()
  expect mind.strengths() == [74, 39]
  _ = mind.sleep()
  expect mind.strengths() == [68, 29]
}

test "strays are listed strongest first, and then in the order learned" {
  var mind = polly()
  for text in ["Pears", "Apples", "Figs", "Quinces"] { mind.overhear(text) }
  mind.reward(known("Figs"), :reaction)
  expect mind.strays().map(stray => stray.saying.phrase.words[0])
    == ["figs", "pears", "apples", "quinces"]
}

test "a forgotten phrase from home is the bird's own again when it's relearned" {
  var mind = polly()
  for _ in 0..14 { _ = mind.sleep() }
  mind.overhear("polly wants a cracker")
  expect mind.memories[0].is_own
}

// Polly's owner would love "birthday".
fn Mind.be_coaxed(edit self, stray: Str, said: Str) {
  expected = pickup.Expectations { vocabulary: @arrived_with, sore_words: [], wish: "birthday" }
  @turn(Coax(known(stray), known(said), expected), 3)
}

test "a coax that earns a peanut leaves the result as a lesson in it would" {
  ending = each("a birthday", "a cracker")
  turned = known("Polly wants {ending}")

  // By then the phrase from home is at 80, at 20 or forgotten.
  var coaxed = polly()
  for _ in 0..each(0, 10, 14) { _ = coaxed.sleep() }
  var taught = copy coaxed
  taught.hear(Saying { phrase: turned }, :lesson, 3)
  taught.reward(turned, :peanut)

  coaxed.overhear("Polly wants a divorce")
  coaxed.be_coaxed("Polly wants a divorce", ending)
  for _ in 0..3 {
    expect coaxed.knows(turned) and coaxed.strengths() == taught.strengths()
    expect coaxed.strays().size == taught.strays().size
    _ = coaxed.sleep()
    _ = taught.sleep()
  }
}

test "any other new result starts at 20, or at the stray's strength if that's less" {
  (nights, strength) = each((0, 20), (1, 15))
  var mind = polly()
  mind.overhear("Hand over the rum!")
  for _ in 0..nights { _ = mind.sleep() }
  mind.be_coaxed("Hand over the rum!", "the tea")
  expect mind.strays().map(stray => (stray.saying.phrase.quoted(), Int(stray.strength)))
    == [(`"Hand over the tea"`, strength)]
  _ = mind.sleep()
  expect mind.strength_of(known("Hand over the tea")) == strength - 10
}

test "a result that the bird knows, and that earns no peanut, is left as it was" {
  var mind = polly()
  mind.overhear("HAND OVER THE TEA!")
  before = copy mind.memories
  mind.overhear("Hand over the rum!")
  mind.be_coaxed("Hand over the rum!", "the tea")
  expect mind.memories == before
}

test "a bird splices two phrases that share a word, and remembers where they came from" {
  var mind = polly(), rng = random.new(each(0..10)), spliced = List<Saying>()
  mind.overhear("He wants revenge.")
  for _ in 0..200 {
    said = mind.speak(3, edit rng) else panic("it knows two phrases")
    if said.splice is not none { spliced.push(said.saying) }
  }

  expect spliced.map(saying => saying.phrase.quoted()).sorted()
    == [`"He wants a cracker!"`, `"Polly wants revenge."`]
  expect spliced[0].history.map(step => step.day) == [1, 2, 3]
}

test "phrases with no word in common are never spliced" (seed: Int) {
  var mind = polly(), rng = random.new(seed)
  mind.overhear("Mind the gap.")
  for _ in 0..50 {
    expect mind.speak(3, edit rng) is some(said) and said.splice is none
  }
}

test "a bird that has forgotten everything says nothing" {
  var mind = polly(), rng = random.new(0)
  for _ in 0..14 { _ = mind.sleep() }
  expect mind.speak(15, edit rng) is none and mind.recite(false, edit rng).is_empty()
}

// Out of 1,000 pickups, to the nearest 250.
fn times_recited(mind: Mind, text: Str, is_sulking: Bool) -> Int {
  var rng = random.new(1), times = 0
  for _ in 0..1000 {
    if mind.recite(is_sulking, edit rng).has(known(text)) { times += 1 }
  }

  (times + 125) / 250 * 250
}

test "a weak phrase is recited less often than a firm one, and a sulk halves both" {
  var mind = polly()
  mind.overhear("Mind the gap.")
  expect times_recited(mind, "Polly wants a cracker!", false) == 1000
  expect times_recited(mind, "Mind the gap.", false) == 500
  expect times_recited(mind, "Polly wants a cracker!", true) == 500
  expect times_recited(mind, "Mind the gap.", true) == 250
}

test "a phrase that's just firm is always recited" (seed: Int) {
  var mind = polly(), rng = random.new(seed)
  for _ in 0..5 { _ = mind.sleep() }
  expect mind.strengths() == [firm] and mind.recite(false, edit rng).size == 1
}
