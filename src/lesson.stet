// What the keeper teaches a bird: a phrase, or a new ending for one of its strays.
import ./mind { Splice }
import ./phrase { Phrase }
import ./pickup { Expectations }

pub type Lesson = teach(Phrase) | coax(Coax)

// This is what the keeper says aloud, and all that the pupil's roommates hear.
pub fn Lesson.said(self) -> read Phrase {
  match self {
    :teach(said) => said
    :coax(coax) => coax.said()
  }
}

// This is what the pupil is left knowing.
pub fn Lesson.learned(self) -> read Phrase {
  match self {
    :teach(said) => said
    :coax(coax) => coax.turned
  }
}

// It's worked out when the order is given, so the day does just what the keeper was shown.
pub type Coax {
  pub readonly splice: Splice,  // Its first source is the stray, and its second is the keeper's.
  pub readonly turned: Phrase,
  pub readonly earns_peanut: Bool,
}
  // The result is a new phrase, joined at a word that both sources have, and has no other words.
  claim mind.is_joined(@turned, @splice) and @turned.words != @splice.first.words
  claim every word in @turned.words {
    @splice.first.words.has(word) or @splice.second.words.has(word)
  }

pub table Uncoaxable | message: Str {
  no_joint           | "Those two have no word to join at."
  no_change          | "That would leave the stray as it is."
}

// It's made of these two at their earliest joint, and earns a peanut just if the owner is pleased.
pub spec fn Coax.is_made_of(self, stray: Phrase, said: Phrase, expected: Expectations) -> Bool {
  @splice.first == stray
    and @splice.second == said
    and phrase.is_earliest(stray, said, @splice.joint)
    and @earns_peanut
      == (pickup.includes(expected.vocabulary, @turned) or pickup.grants_wish(expected, @turned))
}

pub fn Coax.new(stray: Phrase, said: Phrase, expected: Expectations) -> Coax {
  claim if succeeds { result.is_made_of(stray, said, expected) }

  joint = phrase.earliest_joint(stray, said) else fail Uncoaxable.no_joint
  turned = phrase.splice(stray, said, joint)
  if turned.sounds_like(stray) { fail Uncoaxable.no_change }

  Coax {
    splice: Splice { first: stray, second: said, joint },
    turned,
    earns_peanut: pickup.foresee(expected, turned) is :familiar | :delighted,
  }
}

pub fn Coax.stray(self) -> read Phrase { @splice.first }
pub fn Coax.said(self) -> read Phrase { @splice.second }
