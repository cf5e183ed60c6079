// What an owner makes of a recital. This module never sees the bird, only what it said.
import ./phrase { Phrase }
import ./words { Word, parts_of }

pub const full_tip = 40

// Out of 100 for a recital with nothing missing and nothing new.
const missed_penalty = 20
const strange_penalty = 15
const scandal_penalty = 35
const wish_bonus = 25

pub data Expectations {
  vocabulary: List<Phrase>,
  sore_words: List<Word>,
  wish: Word? = none,  // The owner asked for one new phrase with this word in it.
}

pub type Reaction = familiar | delighted | puzzled | scandalized(Word)
pub type Stars = Int where 1 <= it <= 5

pub data Verdict {
  reactions: List<(Phrase, Reaction)>,
  missed: List<Phrase>,
  stars: Stars,
  tip: Int,
}

// All that the bird said, in order.
pub fn Verdict.recital(self) -> List<Phrase> { @reactions.map(((said, _)) => said) }

pub spec fn includes(phrases: [Phrase], wanted: Phrase) -> Bool {
  any other in phrases { other.words == wanted.words }
}

// The word is a whole word of the phrase, or a whole part of one.
spec fn is_heard_in(said: Phrase, word: Word) -> Bool {
  any whole in said.words { whole == word or parts_of(whole).has(word) }
}

pub fn judge(expected: Expectations, recital: [Phrase]) -> Verdict {
  // There's one reaction to each phrase that was said, and it's about the words of that phrase.
  claim result.reactions.size == recital.size
  claim every at, said in recital {
    result.reactions[at].0 == said and is_fair(expected, said, result.reactions[at].1)
  }

  // Until a stray has been said, each reaction is just the one that the keeper was told of.
  claim every at, said in recital {
    if every i in 0..at { includes(expected.vocabulary, recital[i]) } {
      result.reactions[at].1 == foresee(expected, said)
    }
  }

  // The owner misses exactly the phrases from home that weren't said.
  claim every own in result.missed { expected.vocabulary.has(own) and not includes(recital, own) }
  claim result.missed.size == expected.vocabulary.count(own => not includes(recital, own))
  claim every own in expected.vocabulary { includes(recital, own) or result.missed.has(own) }

  // A wish is granted once, if any phrase in the recital grants it.
  claim delights(result.reactions)
    == if any said in recital { grants_wish(expected, said) } { 1 } else { 0 }

  // The stars and the tip follow from those reactions and the missing phrases.
  spec earned = score_of(result.reactions) - 20 * result.missed.size
  claim result.stars == 1 + [30, 55, 80, 100].count(needed => earned >= needed)
  claim result.tip == max(earned, 0) * 40 / 100

  // The same vocabulary back earns the full tip, and a bad recital never costs the keeper money.
  claim if result.missed.is_empty()
      and every said in recital { includes(expected.vocabulary, said) } {
    result.stars == 5 and result.tip == full_tip
  }

  claim result.tip >= 0

  var reactions = List<(Phrase, Reaction)>(), wish = expected.wish, score = 100
  for at, said in recital {
    invariant wish is none or wish == expected.wish
    invariant score == score_of(reactions)
    invariant delights(reactions) == if wish == expected.wish { 0 } else { 1 }
    invariant (wish != expected.wish) == any i in 0..at { grants_wish(expected, recital[i]) }

    reaction = react(expected, wish, said)
    if reaction is :delighted { wish = none }
    score += points(reaction)
    reactions.push((said, reaction))
  }

  missed = expected.vocabulary.filter(own => not recital.any(said => said.sounds_like(own)))
  score -= missed_penalty * missed.size
  Verdict { reactions, missed, stars: stars_for(score), tip: max(score, 0) * full_tip / 100 }
}

spec fn is_fair(expected: Expectations, said: Phrase, reaction: Reaction) -> Bool {
  (reaction is :familiar) == includes(expected.vocabulary, said) and match reaction {
    :scandalized(word) => is_heard_in(said, word) and expected.sore_words.has(word)
    :delighted => grants_wish(expected, said)
    :puzzled => is_polite(expected, said)
    :familiar => true
  }
}

spec fn is_polite(expected: Expectations, said: Phrase) -> Bool {
  every word in expected.sore_words { not is_heard_in(said, word) }
}

pub spec fn grants_wish(expected: Expectations, said: Phrase) -> Bool {
  expected.wish is some(word)
    and is_heard_in(said, word)
    and is_polite(expected, said)
    and not includes(expected.vocabulary, said)
}

spec fn delights(reactions: [(Phrase, Reaction)]) -> Int {
  reactions.count(((_, reaction)) => reaction is :delighted)
}

// The amounts are written out as NOTES.md gives them, so that a slip in a constant is caught.
spec fn score_of(reactions: [(Phrase, Reaction)]) -> Int {
  100
    + 25 * delights(reactions)
    - 15 * reactions.count(((_, reaction)) => reaction is :puzzled)
    - 35 * reactions.count(((_, reaction)) => reaction is :scandalized(_))
}

// How the owner would take the phrase at pickup, if the bird recited no other stray.
pub fn foresee(expected: Expectations, said: Phrase) -> Reaction {
  claim is_fair(expected, said, result) and (result is :delighted) == grants_wish(expected, said)

  react(expected, expected.wish, said)
}

fn react(expected: Expectations, wish: Word?, said: Phrase) -> Reaction {
  if expected.vocabulary.any(own => own.sounds_like(said)) { return :familiar }
  if listen_for(expected.sore_words, said) is some(word) { return :scandalized(word) }
  if wish is some(word) and listen_for([word], said) is not none { :delighted } else { :puzzled }
}

// Of these words, returns the one that the owner hears earliest in the phrase.
fn listen_for(wanted: [Word], said: Phrase) -> Word? {
  claim if result is some(word) {
    wanted.has(word) and is_heard_in(said, word)
  } else {
    every word in wanted { not is_heard_in(said, word) }
  }

  for whole in said.words {
    if wanted.has(whole) { return whole }
    if parts_of(whole).first_where(part => wanted.has(part)) is some(part) { return part }
  }

  none
}

table points(reaction: Reaction) -> Int {
  :familiar       => 0
  :delighted      => wish_bonus
  :puzzled        => -strange_penalty
  :scandalized(_) => -scandal_penalty
}

fn stars_for(score: Int) -> Stars {
  if score >= 100 {
    5
  } else if score >= 80 {
    4
  } else if score >= 55 {
    3
  } else if score >= 30 {
    2
  } else {
    1
  }
}
