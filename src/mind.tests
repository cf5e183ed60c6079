import ./phrase { known }

fn polly() -> Mind { Mind.new(:polly, [known("Polly wants a cracker!")], 1) }

fn Mind.overhear(edit self, text: Str) {
  @hear(Saying { phrase: known(text) }, :companion(:captain), 2)
}

fn Mind.strengths(self) -> List<Int> { @memories.map(memory => Int(memory.strength)) }

test "a bird remembers only what it learns, and only once" {
  var mind = polly()
  mind.hear(Saying { phrase: known("Mind the gap.") }, none, 2)
  expect not mind.knows(known("Mind the gap."))

  mind.overhear("Hand over the rum!")
  mind.overhear("hand over the RUM")
  expect mind.strengths() == [80, 25]
  expect mind.memories[1].saying.history.map(step => step.source) == [:companion(:captain)]
}

test "a stray phrase fades faster than the bird's own, and both are forgotten in the end" {
  var mind = polly(), forgotten_on = List<(Int, Text)>()
  mind.overhear("Hand over the rum!")
  for night in 1..=20 {
    for memory in mind.sleep() { forgotten_on.push((night, memory.saying.phrase.quoted())) }
  }

  expect forgotten_on == [(3, `"Hand over the rum!"`), (14, `"Polly wants a cracker!"`)]
  expect mind.memories.is_empty()
}

test "a reaction strengthens a phrase, and holds it for one night" {
  var mind = polly()
  mind.overhear("Hand over the rum!")
  mind.reward(known("Hand over the rum!"), :reaction)
  _ = mind.sleep()
  expect mind.strengths() == [74, 39]
  _ = mind.sleep()
  expect mind.strengths() == [68, 29]
}

test "a forgotten phrase from home is the bird's own again when it's relearned" {
  var mind = polly()
  for _ in 0..14 { _ = mind.sleep() }
  mind.overhear("polly wants a cracker")
  expect mind.memories[0].is_own
}
