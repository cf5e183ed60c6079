// A day's talk: who says what, and who hears it.
import random { Rng }
import ./bird { Bird, Response, Sound }
import ./cast { Guest }
import ./chatter_rules {
  are_different, has_fair_responses, has_listened, has_missed_nothing, has_taken_in, is_fair_turn,
  is_possible,
}
import ./fittings { room_of }
import ./mind { Saying, Splice }
import ./phrase

const broadcasts: List<Text> = [
  "And now for the shipping forecast.",
  "Rain is expected in the north.",
  "Buy one and get a second free!",
  "The minister is not available.",
  "What a goal that was!",
  "Ask your doctor about prunes.",
  "This is the nine o'clock news.",
]

// One thing that was said, and what came of it.
pub data Remark {
  sound: Sound,
  splice: Splice?,  // This is there if the phrase was made up on the spot.
  responses: List<(Guest, Response)>,
  is_mirrored: Bool,
}

type Turn = lesson(bird: Size) | radio | speech(bird: Size)

// Plays one day, and returns all that was said, in order.
pub fn talk(edit birds: [Bird], day: Int, edit rng: Rng) -> List<Remark> {
  proved require are_different(birds)
  claim every at, bird in birds { has_listened((old birds)[at], bird, result) }
  claim every at, remark in result { is_possible(remark, old birds, result[..at]) }

  var remarks = List<Remark>()
  for turn in plan_turns(birds, edit rng) {
    invariant every at, bird in birds { has_listened((old birds)[at], bird, remarks) }

    // A remark is judged by the remarks before it, so no later one can vouch for it.
    invariant every at, remark in remarks { is_possible(remark, old birds, remarks[..at]) }

    spec before = birds
    made = take_turn(edit birds, turn, day, edit rng)
    if made is some(remark) {
      prove every at, bird in birds { has_listened((old birds)[at], bird, remarks + [remark]) } by {
        listening_adds_up((old birds)[at], before[at], bird, remarks, remark)
      }

      proof was_possible(remark, old birds, before, remarks)
      remarks.push(remark)
    }
  }

  remarks
}

spec fn may_take(turn: Turn, birds: [Bird]) -> Bool {
  :speech(at) = turn else return true
  at < birds.size and not birds[at].is_covered and birds[at].toy != :bell
}

// Lessons come first, then the radio, and then the birds in any order.
fn plan_turns(birds: [Bird], edit rng: Rng) -> List<Turn> {
  claim every turn in result { may_take(turn, birds) }

  var turns = List<Turn>(), speeches = List<Turn>()
  for at, bird in birds {
    turns.push(:lesson(at))
    speeches.grow_by(bird.turns_to_speak(), :speech(at))
  }

  if birds.any(bird => bird.is_awake_in(:kitchen)) { turns.push(:radio) }
  rng.shuffle(edit speeches)
  turns + speeches
}

fn take_turn(edit birds: [Bird], turn: Turn, day: Int, edit rng: Rng) -> Remark? {
  proved require are_different(birds) and may_take(turn, birds)
  claim is_fair_turn(old birds, birds, result)

  match turn {
    :lesson(at) => {
      saying = Saying { phrase: (try birds[at].lesson).said() }
      sound = Sound { room: birds[at].room(), voice: :lesson(birds[at].guest), saying }
      air(edit birds, sound, day, edit rng)
    }
    :radio => {
      saying = Saying { phrase: phrase.known(broadcasts[rng.below(broadcasts.size)]) }
      air(edit birds, Sound { room: :kitchen, voice: :radio, saying }, day, edit rng)
    }
    :speech(at) => speak(edit birds, at, day, edit rng)
  }
}

fn speak(edit birds: [Bird], at: Size, day: Int, edit rng: Rng) -> Remark? {
  proved require are_different(birds) and may_take(:speech(at), birds)
  claim is_fair_turn(old birds, birds, result)

  said = try birds[at].speak(day, edit rng)
  sound = Sound { room: birds[at].room(), voice: :bird(birds[at].guest), saying: said.saying }
  var remark = air(edit birds, sound, day, edit rng)
  remark.splice = said.splice
  remark.is_mirrored = birds[at].toy == :mirror
  if remark.is_mirrored or not remark.responses.is_empty() {
    birds[at].enjoy_reaction(said.saying.phrase)
  }

  remark
}

// Offers a sound to every bird but its speaker. Each knows whether it's in earshot.
fn air(edit birds: [Bird], sound: Sound, day: Int, edit rng: Rng) -> Remark {
  proved require are_different(birds) and every bird in birds { bird.may_expect(sound) }
  claim result.sound == sound and result.splice is none and not result.is_mirrored
  claim has_fair_responses(result, old birds)
  claim every at, bird in birds {
    if sound.voice == :bird(bird.guest) {
      identical(bird, (old birds)[at])
    } else {
      has_taken_in((old birds)[at], bird, result)
    }
  }

  claim every at, bird in birds {
    sound.voice == :bird(bird.guest) or has_missed_nothing((old birds)[at], bird, [result])
  }

  var responses = List<(Guest, Response)>()
  for edit bird in birds {
    if sound.voice == :bird(bird.guest) { continue }
    if bird.hear(sound, day, edit rng) is some(response) { responses.push((bird.guest, response)) }
  }

  Remark { sound, splice: none, responses, is_mirrored: false }
}

// The two are in the same room, and neither is covered.
pub spec fn are_together(bird: Bird, guest: Guest, birds: [Bird]) -> Bool {
  guest != bird.guest and not bird.is_covered and any other in birds {
    other.guest == guest and not other.is_covered and room_of(other.cage) == room_of(bird.cage)
  }
}

// The other birds that this one can hear and be heard by.
pub fn company_of(bird: Bird, birds: [Bird]) -> List<Guest> {
  claim every guest: Guest { result.has(guest) == are_together(bird, guest, birds) }

  if bird.is_covered { return [] }
  birds.filter_map(other => {
    if other.guest != bird.guest and other.is_awake_in(bird.room()) { other.guest } else { none }
  })
}

proof fn listening_adds_up(was: Bird, then: Bird, now: Bird, earlier: [Remark], next: Remark) {
  require has_listened(was, then, earlier), has_taken_in(then, now, next)
  require has_missed_nothing(then, now, [next])
  claim has_listened(was, now, earlier + [next])
}

// What the birds can say now, they could say given the morning and the remarks since.
proof fn was_possible(remark: Remark, morning: [Bird], birds: [Bird], earlier: [Remark]) {
  require birds.size == morning.size, is_possible(remark, birds, [])
  require every at, bird in birds { has_listened(morning[at], bird, earlier) }
  claim is_possible(remark, morning, earlier)
}
