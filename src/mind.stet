// What one bird remembers. Words get in only by `Mind.new` and `Mind.hear`.
import ./cast { Guest }
import ./phrase { Phrase, Word }

pub type Strength = Int where 1 <= it <= 100

const arrival_strength = 80
const copy_strength = 25
const lesson_gain = 50
const reaction_gain = 14
const own_fade = 6
const stray_fade = 10

pub type Source = home | lesson | radio | companion(Guest)

// One link in a phrase's history: how a bird came to know a phrase.
pub data Step { day: Int, bird: Guest, phrase: Phrase, source: Source }

// A phrase, with the steps that led to it, earliest first.
pub data Saying { phrase: Phrase, history: List<Step> = [] }

pub data Memory {
  saying: Saying,
  strength: Strength,
  is_own: Bool,                // The bird arrived knowing it.
  got_reaction: Bool = false,  // This covers the time since the last night.
}

pub type Mind {
  pub readonly bird: Guest,
  pub readonly memories: List<Memory>,
  pub readonly arrived_with: List<Phrase>,
  pub readonly heard: Set<Word>,
}
  claim every memory in @memories { traces_back(memory.saying.phrase, @arrived_with, @heard) }

pub spec fn traces_back(said: Phrase, arrived_with: [Phrase], heard: Set<Word>) -> Bool {
  every word in said.words {
    heard.has(word) or any own in arrived_with { own.words.has(word) }
  }
}

pub fn Mind.new(bird: Guest, vocabulary: [Phrase], day: Int) -> Mind {
  claim result.arrived_with == vocabulary and result.heard.is_empty()

  memories = vocabulary.map(own => Memory {
    saying: Saying { phrase: own, history: [Step { day, bird, phrase: own, source: :home }] },
    strength: arrival_strength,
    is_own: true,
  })

  Mind { bird, memories, arrived_with: copy vocabulary, heard: Set() }
}

pub fn Mind.position_of(self, wanted: Phrase) -> Size? {
  @memories.find_where(memory => memory.saying.phrase.sounds_like(wanted))
}

pub fn Mind.knows(self, wanted: Phrase) -> Bool { @position_of(wanted) is not none }

// Takes in a sound. With a source to `learn_from`, the bird also remembers it, if it's new.
pub fn Mind.hear(edit self, saying: Saying, learn_from: Source?, day: Int) {
  claim @arrived_with == old @arrived_with
  claim every word in @heard { (old @heard).has(word) or saying.phrase.words.has(word) }
  claim if learn_from is none { @memories == old @memories }

  @heard.extend(saying.phrase.words)
  source = learn_from else return
  if not @knows(saying.phrase) {
    @memories.push(@new_memory(saying, source, copy_strength, day))
  }
}

fn Mind.new_memory(self, saying: Saying, source: Source, strength: Strength, day: Int) -> Memory {
  step = Step { day, bird: @bird, phrase: saying.phrase, source }
  Memory {
    saying: Saying { phrase: saying.phrase, history: saying.history + [step] },
    strength,
    is_own: @arrived_with.any(own => own.sounds_like(saying.phrase)),
  }
}

pub table Reward | gain: Int {
  reaction       | reaction_gain
  treat          | lesson_gain
}

// Strengthens a phrase that the bird knows, and keeps it from fading tonight.
pub fn Mind.reward(edit self, said: Phrase, reward: Reward) {
  claim @arrived_with == old @arrived_with and identical(@heard, old @heard)

  edit memory = @memories[@position_of(said) else return]
  memory.strength = min(memory.strength + reward.gain, 100)
  memory.got_reaction = true
}

fn Memory.after_night(self) -> Memory? {
  claim if result is some(kept) { kept.saying == @saying and not kept.got_reaction }
  claim if @got_reaction { result is some(kept) and kept.strength == @strength }
  claim if not @got_reaction and result is some(kept) { kept.strength < @strength }

  fade = if @got_reaction { 0 } else if @is_own { own_fade } else { stray_fade }
  Memory { ..self, strength: try Strength.of(@strength - fade), got_reaction: false }
}

// Fades each phrase that got no reaction today, and returns those that are now forgotten.
pub fn Mind.sleep(edit self) -> List<Memory> {
  claim @arrived_with == old @arrived_with and identical(@heard, old @heard)
  claim @memories == (old @memories).filter_map(memory => memory.after_night())

  forgotten = @memories.filter(memory => memory.after_night() is none)
  @memories = @memories.filter_map(memory => memory.after_night())
  forgotten
}
