// What one bird remembers. Words get in only by `Mind.new`, `Mind.hear` and `Mind.turn`, and out
// only by `Mind.speak` and `Mind.recite`, or in a goodbye that `Mind.has_words_for` allows.
import random { Rng }
import ./cast { Guest }
import ./lesson { Coax }
import ./phrase { Joint, Phrase }
import ./words { Word }

pub type Strength = Int where 1 <= it <= 100

// At pickup, a bird that isn't sulking always says a phrase that's at least this strong.
pub const firm = 50

pub const splice_strength = 20

const arrival_strength = 80
const copy_strength = 25
const peanut_gain = 50
const reaction_gain = 14
const own_fade = 6
const stray_fade = 10

// The chances, in percent, that a bird tries a splice as it speaks.
const splice_chance_with_stray = 50
const splice_chance_between_own = 8

pub data Splice { first: Phrase, second: Phrase, joint: Joint }
pub type Source = home | lesson | radio | companion(Guest) | splice(Splice)

pub fn Splice.word(self) -> Str { @first.words[@joint.leave] }

// One link in a phrase's history: how a bird came to know a phrase.
pub data Step { day: Int, bird: Guest, phrase: Phrase, source: Source }

// A phrase, with the steps that led to it, earliest first.
pub data Saying { phrase: Phrase, history: List<Step> = [] }

pub data Memory {
  saying: Saying,
  strength: Strength,
  is_own: Bool,                // The bird arrived knowing it.
  got_reaction: Bool = false,  // This covers the time since the last night.
}

pub type Mind {
  pub readonly bird: Guest,
  pub readonly memories: List<Memory>,
  pub readonly arrived_with: List<Phrase>,
  pub readonly heard: Set<Word>,
}
  claim every memory in @memories { traces_back(memory.saying.phrase, @arrived_with, @heard) }
  // It has one memory of each phrase, so that a phrase has one strength.
  claim are_different(@memories)

spec fn are_different(memories: [Memory]) -> Bool {
  every i, memory in memories {
    every j in 0..i {
      memories[j].saying.phrase.words != memory.saying.phrase.words
    }
  }
}

pub spec fn traces_back(said: Phrase, arrived_with: [Phrase], heard: Set<Word>) -> Bool {
  every word in said.words {
    heard.has(word) or any own in arrived_with { own.words.has(word) }
  }
}

// It has heard nothing, and remembers just what it arrived with, all of it firmly.
pub spec fn Mind.is_fresh(self) -> Bool {
  @heard.is_empty() and @memories.size == @arrived_with.size and every at, memory in @memories {
    memory.saying.phrase == @arrived_with[at]
      and memory.strength >= firm
      and not memory.got_reaction
  }
}

pub fn Mind.new(bird: Guest, vocabulary: [Phrase], day: Int) -> Mind {
  require every i, own in vocabulary {
    every j in 0..i { not vocabulary[j].sounds_like(own) }
  }

  claim result.arrived_with == vocabulary and result.is_fresh()

  memories = vocabulary.map(own => Memory {
    saying: Saying { phrase: own, history: [Step { day, bird, phrase: own, source: :home }] },
    strength: arrival_strength,
    is_own: true,
  })

  Mind { bird, memories, arrived_with: copy vocabulary, heard: Set() }
}

pub fn Mind.position_of(self, wanted: Phrase) -> Size? {
  @memories.find_where(memory => memory.saying.phrase.sounds_like(wanted))
}

pub fn Mind.knows(self, wanted: Phrase) -> Bool {
  claim result == @has_phrase(wanted.words)

  @position_of(wanted) is not none
}

// It arrived knowing each word or has heard it, whether or not it knows the phrase.
pub fn Mind.has_words_for(self, wanted: Phrase) -> Bool {
  claim result == traces_back(wanted, @arrived_with, @heard)

  wanted.words.all(word => @heard.has(word) or @arrived_with.any(own => own.words.has(word)))
}

// This is 0 for a phrase that the bird doesn't know.
pub fn Mind.strength_of(self, wanted: Phrase) -> Int {
  claim result == @strength(wanted.words)

  if @position_of(wanted) is some(at) { @memories[at].strength } else { 0 }
}

// The keeper numbers these from 1. They're strongest first, and then in the order learned. They're
// borrowed, since a phrase may be very long.
pub fn Mind.strays(self) -> List<read Memory> {
  var strays = List<read Memory>()
  for memory in @memories {
    if not memory.is_own { strays.push(memory) }
  }

  strays.sort_by(memory => -memory.strength)
  strays
}

// Claims name a phrase by its words, since that's all that a bird hears of it.
spec fn Mind.place(self, words: [Word]) -> Int? {
  @memories.find_where(memory => memory.saying.phrase.words == words)
}

pub spec fn Mind.has_phrase(self, words: [Word]) -> Bool { @place(words) is not none }

pub spec fn Mind.strength(self, words: [Word]) -> Int {
  if @place(words) is some(at) { @memories[at].strength } else { 0 }
}

// The phrase has had a reaction since the last night.
pub spec fn Mind.got_reaction(self, words: [Word]) -> Bool {
  @place(words) is some(at) and @memories[at].got_reaction
}

// How one phrase may change by day. It's gained only by being learned, it's strengthened and kept
// from fading only by a reaction, and it's never weakened.
pub spec fn Mind.follows(
  self,
  was: Mind,
  words: [Word],
  is_learned: Bool,
  is_rewarded: Bool,
) -> Bool {
  @has_phrase(words) == (was.has_phrase(words) or is_learned)
    and @got_reaction(words) == (was.got_reaction(words) or is_rewarded)
    and @strength(words) >= was.strength(words)
    and (@strength(words) == was.strength(words) or is_rewarded or not was.has_phrase(words))
}

// Takes in a sound. With a source to `learn_from`, the bird also remembers it, if it's new.
pub fn Mind.hear(edit self, saying: Saying, learn_from: Source?, day: Int) {
  claim @arrived_with == old @arrived_with
  claim every word in @heard { (old @heard).has(word) or saying.phrase.words.has(word) }
  claim @heard.has_all(old @heard) and every word in saying.phrase.words { @heard.has(word) }
  claim if learn_from is none { @memories == old @memories }
  claim every words: List<Word> {
    @follows(old self, words, learn_from is not none and words == saying.phrase.words, false)
  }

  @heard.extend(saying.phrase.words)
  source = learn_from else return
  if not @knows(saying.phrase) {
    @memories.push(@new_memory(saying, source, copy_strength, day))
  }
}

fn Mind.new_memory(self, saying: Saying, source: Source, strength: Strength, day: Int) -> Memory {
  step = Step { day, bird: @bird, phrase: saying.phrase, source }
  Memory {
    saying: Saying { phrase: saying.phrase, history: saying.history + [step] },
    strength,
    is_own: @arrived_with.any(own => own.sounds_like(saying.phrase)),
  }
}

pub table Reward | gain: Int {
  reaction       | reaction_gain
  peanut         | peanut_gain
}

// Strengthens a phrase that the bird knows, and keeps it from fading tonight.
pub fn Mind.reward(edit self, said: Phrase, reward: Reward) {
  claim @arrived_with == old @arrived_with and identical(@heard, old @heard)
  claim every words: List<Word> {
    @follows(old self, words, false, words == said.words and (old self).has_phrase(words))
  }

  edit memory = @memories[@position_of(said) else return]
  memory.strength = min(memory.strength + reward.gain, 100)
  memory.got_reaction = true
}

// A coax takes just its stray, gives just its result, and leaves every other phrase as it was.
pub spec fn Mind.is_turned(self, was: Mind, words: [Word], coax: Coax) -> Bool {
  is_result = words == coax.turned.words
  if words == coax.stray().words {
    was.has_phrase(words) and not @has_phrase(words)
  } else {
    @follows(was, words, is_result, is_result and coax.earns_peanut)
  }
}

// Hears the keeper's new ending for a stray, loses the stray, and learns the result in its place.
pub fn Mind.turn(edit self, coax: Coax, day: Int) {
  claim @arrived_with == old @arrived_with and @heard.has_all(old @heard)
  claim every word in @heard { (old @heard).has(word) or coax.said().words.has(word) }
  claim every word in coax.said().words { @heard.has(word) }

  claim every words: List<Word> { @is_turned(old self, words, coax) }

  // The result's strength is written out as NOTES.md gives it.
  spec had = (old self).strength(coax.turned.words)
  claim @strength(coax.turned.words)
    == if coax.earns_peanut {
      if had == 0 { 75 } else { min(had + 50, 100) }
    } else {
      if had == 0 { min((old self).strength(coax.stray().words), 20) } else { had }
    }

  // The keeper is never left with more strays, or with a weaker phrase from home.
  claim @memories.count(memory => not memory.is_own)
    <= (old @memories).count(memory => not memory.is_own)
  claim every memory in old @memories {
    if memory.is_own { @strength(memory.saying.phrase.words) >= memory.strength }
  }

  at = @memories.find_where(
    memory => not memory.is_own and memory.saying.phrase.sounds_like(coax.stray())
  ) else panic("a bird keeps its strays from the morning until its lesson")

  @heard.extend(coax.said().words)
  stray = @memories.remove(at)
  if not @knows(coax.turned) {
    lesson_step = Step { day, bird: @bird, phrase: coax.said(), source: :lesson }
    saying = Saying { phrase: coax.turned, history: stray.saying.history + [lesson_step] }
    strength = if coax.earns_peanut { copy_strength } else { min(splice_strength, stray.strength) }
    @memories.push(@new_memory(saying, :splice(coax.splice), strength, day))
  }

  if coax.earns_peanut { @reward(coax.turned, :peanut) }
}

// `splice` is there if the bird has only just made the phrase up.
pub data Utterance { saying: Saying, splice: Splice? = none }

spec fn remembers(memories: [Memory], wanted: Phrase) -> Bool {
  any memory in memories { memory.saying.phrase == wanted }
}

pub spec fn is_joined(said: Phrase, splice: Splice) -> Bool {
  phrase.is_joint(splice.first, splice.second, splice.joint)
    and said.words
      == splice.first.words[..splice.joint.leave] + splice.second.words[splice.joint.enter..]
}

// Says a phrase, favoring the strong ones. Now and then it runs on into another.
pub fn Mind.speak(edit self, day: Int, edit rng: Rng) -> Utterance? {
  claim @arrived_with == old @arrived_with and identical(@heard, old @heard)
  claim if result is some(said) { traces_back(said.saying.phrase, @arrived_with, @heard) }
  claim if result is some(said) {
    if said.splice is some(splice) {
      is_joined(said.saying.phrase, splice)
        and remembers(old @memories, splice.first)
        and remembers(old @memories, splice.second)
    } else {
      remembers(old @memories, said.saying.phrase)
    }
  }

  claim every words: List<Word> {
    @follows(
      old self,
      words,
      result is some(said) and said.splice is not none and words == said.saying.phrase.words,
      false,
    )
  }

  at = try rng.weighted(@memories.map(memory => F64(memory.strength)))
  other = rng.below(@memories.size)
  first = @memories[at]
  second = @memories[other]
  if at != other and rng.below(100) < splice_chance(first, second) {
    if try_splice(first.saying, second.saying, edit rng) is some((saying, splice))
        and not @knows(saying.phrase) {
      memory = @new_memory(saying, :splice(splice), splice_strength, day)
      @memories.push(memory)
      return Utterance { saying: memory.saying, splice }
    }
  }

  Utterance { saying: first.saying }
}

fn splice_chance(first: Memory, second: Memory) -> Int {
  if first.is_own and second.is_own { splice_chance_between_own } else { splice_chance_with_stray }
}

fn try_splice(first: Saying, second: Saying, edit rng: Rng) -> (Saying, Splice)? {
  joint = try phrase.find_joint(first.phrase, second.phrase, edit rng)
  history = first.history + second.history.filter(step => not first.history.has(step))
  saying = Saying {
    phrase: phrase.splice(first.phrase, second.phrase, joint),
    history: history.sorted_by(step => step.day),
  }

  (saying, Splice { first: first.phrase, second: second.phrase, joint })
}

// What the bird says at pickup. A phrase that isn't firm comes out in proportion to its strength,
// and a sulking bird keeps half of the rest to itself.
pub fn Mind.recite(self, is_sulking: Bool, edit rng: Rng) -> List<Phrase> {
  claim every said in result {
    remembers(@memories, said) and traces_back(said, @arrived_with, @heard)
  }

  var recital = List<Phrase>()
  for memory in @memories {
    comes_to_mind = rng.below(firm) < memory.strength
    is_withheld = is_sulking and rng.below(2) == 0
    if comes_to_mind and not is_withheld { recital.push(memory.saying.phrase) }
  }

  rng.shuffle(edit recital)
  recital
}

fn Memory.after_night(self) -> Memory? {
  claim if result is some(kept) { kept.saying == @saying and not kept.got_reaction }
  claim if @got_reaction { result is some(kept) and kept.strength == @strength }
  claim if not @got_reaction and result is some(kept) { kept.strength < @strength }

  fade = if @got_reaction { 0 } else if @is_own { own_fade } else { stray_fade }
  Memory { ..self, strength: try Strength.of(@strength - fade), got_reaction: false }
}

// A night leaves a phrase that got a reaction as it was, weakens any other, and clears the day's
// reactions.
pub spec fn Mind.has_slept_on(self, words: [Word], was: Mind) -> Bool {
  not @got_reaction(words)
    and if was.got_reaction(words) or not was.has_phrase(words) {
      @strength(words) == was.strength(words)
    } else {
      @strength(words) < was.strength(words)
    }
}

// Fades each phrase that got no reaction today, and returns those that are now forgotten.
pub fn Mind.sleep(edit self) -> List<Memory> {
  claim @arrived_with == old @arrived_with and identical(@heard, old @heard)
  claim @memories == (old @memories).filter_map(memory => memory.after_night())
  claim every words: List<Word> { @has_slept_on(words, old self) }

  forgotten = @memories.filter(memory => memory.after_night() is none)
  @memories = @memories.filter_map(memory => memory.after_night())
  forgotten
}
