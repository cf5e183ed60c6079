// A day's talk: who says what, and who hears it.
import random { Rng }
import ./bird { Bird, Response, Sound }
import ./cast { Guest }
import ./fittings { room_of }
import ./mind { Saying, Splice }
import ./phrase

const broadcasts: List<Text> = [
  "And now for the shipping forecast.",
  "Rain is expected in the north.",
  "Buy one and get a second free!",
  "The minister is not available.",
  "What a goal that was!",
  "Ask your doctor about prunes.",
  "This is the nine o'clock news.",
]

// One thing that was said, and what came of it.
pub data Remark {
  sound: Sound,
  splice: Splice?,  // This is there if the phrase was made up on the spot.
  responses: List<(Guest, Response)>,
  is_mirrored: Bool,
}

type Turn = lesson(bird: Size) | radio | speech(bird: Size)

// The bird is still where it was, and all that's added to what it had heard is from those of these
// remarks that were made in its own room.
spec fn heard_only(was: Bird, now: Bird, remarks: [Remark]) -> Bool {
  now.is_kept_like(was)
    and now.mind.heard.has_all(was.mind.heard)
    and every word in now.mind.heard {
      was.mind.heard.has(word) or any remark in remarks {
        not was.is_covered
          and room_of(was.cage) == remark.sound.room
          and remark.sound.saying.phrase.words.has(word)
      }
    }
}

// If it's a bird's remark, that bird is in the room, and arrived with or has heard each word.
spec fn is_traceable(remark: Remark, birds: [Bird]) -> Bool {
  if remark.sound.voice is :bird(speaker) {
    any bird in birds {
      bird.guest == speaker
        and room_of(bird.cage) == remark.sound.room
        and mind.traces_back(remark.sound.saying.phrase, bird.mind.arrived_with, bird.mind.heard)
    }
  } else {
    true
  }
}

// Plays one day, and returns all that was said, in order.
pub fn talk(edit birds: [Bird], day: Int, edit rng: Rng) -> List<Remark> {
  claim every at, bird in birds { heard_only((old birds)[at], bird, result) }
  claim every remark in result { is_traceable(remark, birds) }

  var remarks = List<Remark>()
  for turn in plan_turns(birds, edit rng) {
    if take_turn(edit birds, turn, day, edit rng) is some(remark) { remarks.push(remark) }
  }

  remarks
}

// Lessons come first, then the radio, and then the birds in any order.
fn plan_turns(birds: [Bird], edit rng: Rng) -> List<Turn> {
  var turns = List<Turn>(), speeches = List<Turn>()
  for at, bird in birds {
    turns.push(:lesson(at))
    speeches.grow_by(bird.turns_to_speak(), :speech(at))
  }

  if birds.any(bird => bird.is_awake_in(:kitchen)) { turns.push(:radio) }
  rng.shuffle(edit speeches)
  turns + speeches
}

fn take_turn(edit birds: [Bird], turn: Turn, day: Int, edit rng: Rng) -> Remark? {
  claim every at, bird in birds {
    heard_only((old birds)[at], bird, if result is some(remark) { [remark] } else { [] })
  }

  claim if result is some(remark) { is_traceable(remark, old birds) }

  match turn {
    :lesson(at) => {
      saying = Saying { phrase: try birds[at].lesson }
      sound = Sound { room: birds[at].room(), voice: :lesson(birds[at].guest), saying }
      air(edit birds, sound, day, edit rng)
    }
    :radio => {
      saying = Saying { phrase: phrase.known(broadcasts[rng.below(broadcasts.size)]) }
      air(edit birds, Sound { room: :kitchen, voice: :radio, saying }, day, edit rng)
    }
    :speech(at) => speak(edit birds, at, day, edit rng)
  }
}

fn speak(edit birds: [Bird], at: Size, day: Int, edit rng: Rng) -> Remark? {
  said = try birds[at].speak(day, edit rng)
  sound = Sound { room: birds[at].room(), voice: :bird(birds[at].guest), saying: said.saying }
  var remark = air(edit birds, sound, day, edit rng)
  remark.splice = said.splice
  remark.is_mirrored = birds[at].toy == :mirror
  if remark.is_mirrored or not remark.responses.is_empty() {
    birds[at].enjoy_reaction(said.saying.phrase)
  }

  remark
}

// Offers a sound to every bird but its speaker. Each knows whether it's in earshot.
fn air(edit birds: [Bird], sound: Sound, day: Int, edit rng: Rng) -> Remark {
  claim result.sound == sound
  claim every at, bird in birds { heard_only((old birds)[at], bird, [result]) }

  var responses = List<(Guest, Response)>()
  for edit bird in birds {
    if sound.voice == :bird(bird.guest) { continue }
    if bird.hear(sound, day, edit rng) is some(response) { responses.push((bird.guest, response)) }
  }

  Remark { sound, splice: none, responses, is_mirrored: false }
}

// The two are in the same room, and neither is covered.
pub spec fn are_together(bird: Bird, guest: Guest, birds: [Bird]) -> Bool {
  guest != bird.guest and not bird.is_covered and any other in birds {
    other.guest == guest and not other.is_covered and room_of(other.cage) == room_of(bird.cage)
  }
}

// The other birds that this one can hear and be heard by.
pub fn company_of(bird: Bird, birds: [Bird]) -> List<Guest> {
  claim every guest: Guest { result.has(guest) == are_together(bird, guest, birds) }

  if bird.is_covered { return [] }
  birds.filter_map(other => {
    if other.guest != bird.guest and other.is_awake_in(bird.room()) { other.guest } else { none }
  })
}
