// What an owner makes of a recital. This module never sees the bird, only what it said.
import ./phrase { Phrase, Word }

pub const full_tip = 40

// Out of 100 for a recital with nothing missing and nothing new.
const missed_penalty = 20
const strange_penalty = 15
const scandal_penalty = 35
const wish_bonus = 25

pub data Expectations {
  vocabulary: List<Phrase>,
  sore_words: List<Word>,
  wish: Word? = none,  // The owner asked for one new phrase with this word in it.
}

pub type Reaction = familiar | delighted | puzzled | scandalized(Word)
pub type Stars = Int where 1 <= it <= 5

pub data Verdict {
  reactions: List<(Phrase, Reaction)>,
  missed: List<Phrase>,
  stars: Stars,
  tip: Int,
}

spec fn includes(phrases: [Phrase], wanted: Phrase) -> Bool {
  any other in phrases { other.words == wanted.words }
}

pub fn judge(expected: Expectations, recital: [Phrase]) -> Verdict {
  // There's one reaction to each phrase that was said, and it's about the words of that phrase.
  claim result.reactions.size == recital.size
  claim every at, said in recital {
    result.reactions[at].0 == said and is_fair(expected, said, result.reactions[at].1)
  }

  // The owner misses exactly the phrases from home that weren't said.
  claim every own in result.missed { expected.vocabulary.has(own) and not includes(recital, own) }
  claim every own in expected.vocabulary { includes(recital, own) or result.missed.has(own) }

  // The same vocabulary back earns the full tip, and a bad recital never costs the keeper money.
  claim if result.missed.is_empty()
      and every said in recital { includes(expected.vocabulary, said) } {
    result.stars == 5 and result.tip == full_tip
  }

  claim result.tip >= 0

  var reactions = List<(Phrase, Reaction)>(), wish = expected.wish, score = 100
  for said in recital {
    invariant wish is none or wish == expected.wish

    reaction = react(expected, wish, said)
    if reaction is :delighted { wish = none }
    score += points(reaction)
    reactions.push((said, reaction))
  }

  missed = expected.vocabulary.filter(own => not recital.any(said => said.sounds_like(own)))
  score -= missed_penalty * missed.size
  Verdict { reactions, missed, stars: stars_for(score), tip: max(score, 0) * full_tip / 100 }
}

spec fn is_fair(expected: Expectations, said: Phrase, reaction: Reaction) -> Bool {
  (reaction is :familiar) == includes(expected.vocabulary, said) and match reaction {
    :scandalized(word) => said.words.has(word) and expected.sore_words.has(word)
    :delighted => expected.wish is some(word) and said.words.has(word)
    :familiar | :puzzled => true
  }
}

fn react(expected: Expectations, wish: Word?, said: Phrase) -> Reaction {
  if expected.vocabulary.any(own => own.sounds_like(said)) { return :familiar }
  if said.words.first_where(word => expected.sore_words.has(word)) is some(word) {
    return :scandalized(word)
  }

  if wish is some(word) and said.words.has(word) { :delighted } else { :puzzled }
}

table points(reaction: Reaction) -> Int {
  :familiar       => 0
  :delighted      => wish_bonus
  :puzzled        => -strange_penalty
  :scandalized(_) => -scandal_penalty
}

fn stars_for(score: Int) -> Stars {
  if score >= 100 {
    5
  } else if score >= 80 {
    4
  } else if score >= 55 {
    3
  } else if score >= 30 {
    2
  } else {
    1
  }
}
