// What may be said in a day, and what it may do to a bird. Only claims use these rules, which read
// just the birds as they were in the morning and the remarks that the player is shown.
import ./bird { Bird, Response, Sound }
import ./cast { Guest }
import ./chatter { Remark }
import ./fittings { room_of }
import ./lesson { Coax }
import ./phrase { Phrase }
import ./mind
import ./words { Word }

pub spec fn are_different(birds: [Bird]) -> Bool {
  every i, bird in birds {
    every j in 0..i { birds[j].guest != bird.guest }
  }
}

pub spec fn is_in_earshot(bird: Bird, remark: Remark) -> Bool {
  not bird.is_covered and room_of(bird.cage) == remark.sound.room
}

// The bird had heard the word by the morning, or was in earshot when one of these remarks used it.
pub spec fn could_hear(bird: Bird, word: Word, remarks: [Remark]) -> Bool {
  bird.mind.heard.has(word) or any remark in remarks {
    is_in_earshot(bird, remark) and remark.sound.saying.phrase.words.has(word)
  }
}

pub spec fn traces_back(said: Phrase, bird: Bird, remarks: [Remark]) -> Bool {
  every word in said.words {
    could_hear(bird, word, remarks) or any own in bird.mind.arrived_with { own.words.has(word) }
  }
}

// The bird now has every word of each remark that was made in its earshot.
pub spec fn has_missed_nothing(was: Bird, now: Bird, remarks: [Remark]) -> Bool {
  every remark in remarks {
    if is_in_earshot(was, remark) {
      mind.traces_back(remark.sound.saying.phrase, now.mind.arrived_with, now.mind.heard)
    }
  }
}

// The remark is a coax, in which the bird lost this stray.
pub spec fn takes_away(remark: Remark, guest: Guest, words: [Word]) -> Bool {
  coax_in(remark.responses, guest) is some(coax) and coax.stray().words == words
}

pub spec fn coax_in(responses: [(Guest, Response)], guest: Guest) -> Coax? {
  some((_, :turns(coax))) = responses.first_where(((who, _)) => who == guest) else return none
  coax
}

// The bird copied the phrase, made it by a splice or was coaxed into it.
pub spec fn teaches(remark: Remark, guest: Guest, words: [Word]) -> Bool {
  if coax_in(remark.responses, guest) is some(coax) { return coax.turned.words == words }

  remark.sound.saying.phrase.words == words
    and (remark.responses.has((guest, :copies))
      or (remark.sound.voice == :bird(guest) and remark.splice is not none))
}

pub spec fn has_lost(guest: Guest, words: [Word], remarks: [Remark]) -> Bool {
  any remark in remarks { takes_away(remark, guest, words) }
}

// One of these remarks taught it the phrase, and no later one took it away.
pub spec fn has_learned(guest: Guest, words: [Word], remarks: [Remark]) -> Bool {
  last = remarks.last() else return false
  not takes_away(last, guest, words)
    and (teaches(last, guest, words) or has_learned(guest, words, remarks[..remarks.size - 1]))
}

pub spec fn knows_after(bird: Bird, words: [Word], remarks: [Remark]) -> Bool {
  (bird.mind.has_phrase(words) and not has_lost(bird.guest, words, remarks))
    or has_learned(bird.guest, words, remarks)
}

// One of these remarks got the phrase a reaction, and no later one took it away.
pub spec fn got_reaction(guest: Guest, words: [Word], remarks: [Remark]) -> Bool {
  last = remarks.last() else return false
  not takes_away(last, guest, words)
    and (rewards(last, guest, words) or got_reaction(guest, words, remarks[..remarks.size - 1]))
}

// A speaker gets a reaction from any companion's response, or from the mirror. A listener gets one
// by saying the phrase back to a companion, or to the keeper in its own lesson. A coax's result
// gets one only with a peanut.
pub spec fn rewards(remark: Remark, guest: Guest, words: [Word]) -> Bool {
  if coax_in(remark.responses, guest) is some(coax) {
    return coax.turned.words == words and coax.earns_peanut
  }

  says_it_back = remark.responses.has((guest, :copies)) or remark.responses.has((guest, :echoes))
  remark.sound.saying.phrase.words == words and match remark.sound.voice {
    :bird(speaker) if speaker == guest => remark.is_mirrored or not remark.responses.is_empty()
    :bird(_) => says_it_back
    :lesson(pupil) => pupil == guest and says_it_back
    :radio => false
  }
}

// This remark explains all that has changed in the bird.
pub spec fn has_taken_in(was: Bird, now: Bird, remark: Remark) -> Bool {
  now.is_kept_like(was)
    and now.mind.heard.has_all(was.mind.heard)
    and (every word in now.mind.heard { could_hear(was, word, [remark]) })
    and every words: List<Word> {
      if takes_away(remark, was.guest, words) {
        not now.mind.has_phrase(words)
      } else {
        now.mind.follows(
          was.mind,
          words,
          teaches(remark, was.guest, words),
          rewards(remark, was.guest, words),
        )
      }
    }
}

// These remarks explain all that has changed in the bird. A stray that's coaxed away starts again
// as a phrase that it never knew.
pub spec fn has_listened(was: Bird, now: Bird, remarks: [Remark]) -> Bool {
  now.is_kept_like(was)
    and now.mind.heard.has_all(was.mind.heard)
    and (every word in now.mind.heard { could_hear(was, word, remarks) })
    and has_missed_nothing(was, now, remarks)
    and every words: List<Word> {
      is_learned = has_learned(was.guest, words, remarks)
      is_rewarded = got_reaction(was.guest, words, remarks)
      if has_lost(was.guest, words, remarks) {
        now.mind.has_phrase(words) == is_learned and now.mind.got_reaction(words) == is_rewarded
      } else {
        now.mind.follows(was.mind, words, is_learned, is_rewarded)
      }
    }
}

// A turn makes one possible remark, which explains all that has changed in the birds. Or it makes
// none, and they learn nothing.
pub spec fn is_fair_turn(before: [Bird], after: [Bird], made: Remark?) -> Bool {
  after.size == before.size
    and if made is some(remark) {
      is_possible(remark, before, []) and every at, bird in after {
        has_taken_in(before[at], bird, remark) and has_missed_nothing(before[at], bird, [remark])
      }
    } else {
      every at, bird in after { has_listened(before[at], bird, []) }
    }
}

// How a bird has changed from one morning to the next, in a house that held these birds.
pub spec fn has_spent_day(was: Bird, now: Bird, birds: [Bird], remarks: [Remark]) -> Bool {
  now.is_placed_like(was)
    and now.mind.heard.has_all(was.mind.heard)
    and (every word in now.mind.heard { could_hear(was, word, remarks) })
    and has_missed_nothing(was, now, remarks)
    and (every words: List<Word> { fares_fairly(words, was, now, remarks) })
    and every other: Guest {
      now.days_with(other)
        == bird.days_after(was.days_with(other), chatter.are_together(was, other, birds))
    }
}

// By the next morning, a phrase that got a reaction is no weaker, and any other is weaker or gone.
// A stray that was coaxed away counts as one that the bird didn't know in the morning.
// No reaction is ever left from before: an arrival has none, each night clears them, and no order
// gives one.
pub spec fn fares_fairly(words: [Word], was: Bird, now: Bird, remarks: [Remark]) -> Bool {
  is_kept = was.mind.has_phrase(words) and not has_lost(was.guest, words, remarks)
  not now.mind.got_reaction(words)
    and (knows_after(was, words, remarks) or not now.mind.has_phrase(words))
    and if got_reaction(was.guest, words, remarks) or (is_kept and was.mind.got_reaction(words)) {
      now.mind.has_phrase(words)
        and (not is_kept or now.mind.strength(words) >= was.mind.strength(words))
    } else {
      not is_kept or now.mind.strength(words) < was.mind.strength(words)
    }
}

// The remark could be made among these birds, after the earlier ones.
pub spec fn is_possible(remark: Remark, birds: [Bird], earlier: [Remark]) -> Bool {
  has_fair_responses(remark, birds) and match remark.sound.voice {
    :bird(speaker) => any bird in birds {
      bird.guest == speaker and could_say(bird, remark, earlier)
    }
    :lesson(pupil) => any bird in birds {
      bird.guest == pupil
        and room_of(bird.cage) == remark.sound.room
        and bird.lesson is some(lesson)
        and lesson.said() == remark.sound.saying.phrase
    }
    :radio => remark.sound.room == :kitchen
  }
}

// The speaker has no bell, already has each word, and knows the phrase or both sources of its
// splice.
pub spec fn could_say(bird: Bird, remark: Remark, earlier: [Remark]) -> Bool {
  said = remark.sound.saying.phrase
  is_in_earshot(bird, remark)
    and bird.toy != :bell
    and remark.is_mirrored == (bird.toy == :mirror)
    and traces_back(said, bird, earlier)
    and if remark.splice is some(splice) {
      mind.is_joined(said, splice)
        and knows_after(bird, splice.first.words, earlier)
        and knows_after(bird, splice.second.words, earlier)
    } else {
      knows_after(bird, said.words, earlier)
    }
}

pub spec fn has_fair_responses(remark: Remark, birds: [Bird]) -> Bool {
  every (guest, response) in remark.responses {
    any bird in birds {
      bird.guest == guest and could_respond(bird, response, remark.sound)
    }
  }
}

// A bird responds only to what it can hear, and copies a companion only if it admires it.
pub spec fn could_respond(bird: Bird, response: Response, sound: Sound) -> Bool {
  not bird.is_covered
    and room_of(bird.cage) == sound.room
    and bird.toy_allows(response, sound.voice)
    and bird.lesson_allows(response, sound.voice)
    and if sound.voice is :bird(speaker) {
      speaker != bird.guest and (response != :copies or bird.looks_up_to(speaker))
    } else {
      true
    }
}

pub proof fn day_and_night(
  was: Bird,
  evening: Bird,
  now: Bird,
  birds: [Bird],
  company: [Guest],
  remarks: [Remark],
) {
  require has_listened(was, evening, remarks), now.has_slept(evening, company)
  require every other: Guest {
    company.has(other) == chatter.are_together(was, other, birds)
  }

  claim has_spent_day(was, now, birds, remarks)
}
