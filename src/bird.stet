// A boarder: where it's kept, how it feels, whom it admires, and what it makes of a sound.
import random { Rng }
import ./cast { Guest }
import ./fittings { Cage, Room, Toy, room_of }
import ./lesson { Coax, Lesson }
import ./mind { Mind, Saying, Source, Utterance }
import ./phrase { Phrase }
import ./words { Word }

// A bird that isn't smitten at first sight admires another after this many days in its company.
pub const days_to_admire = 3

const arrival_mood = 7

// These are chances, in percent.
const copy_idol_chance = 30
const copy_lesson_chance = 30
const copy_radio_chance = 15
const echo_chance = 60
const applaud_idol_chance = 60
const applaud_other_chance = 30

pub type Mood = Int where 0 <= it <= 10
type Familiarity = Int where 0 <= it <= days_to_admire

pub type Bird {
  pub readonly guest: Guest,
  pub readonly mind: Mind,
  pub cage: Cage,
  pub is_covered: Bool = false,
  pub toy: Toy? = none,
  pub lesson: Lesson? = none,  // This is given when the day is played.
  pub readonly mood: Mood = arrival_mood,
  // It grows by a day together, and shrinks by one apart.
  familiarity: Map<Guest, Familiarity> = Map(),
  slept_in: Room? = none,
}

pub fn Bird.new(guest: Guest, cage: Cage, day: Int) -> Bird {
  claim result.guest == guest and result.cage == cage and result.is_fresh()

  Bird { guest, cage, mind: Mind.new(guest, guest.vocabulary(), day) }
}

// It has just its own vocabulary, and nothing is left from an earlier stay.
pub spec fn Bird.is_fresh(self) -> Bool {
  @mind.is_fresh()
    and @mind.arrived_with == @guest.vocabulary()
    and @familiarity.is_empty()
    and not @is_covered
    and @toy is none
    and @lesson is none
}

pub fn Bird.room(self) -> Room { room_of(@cage) }
pub fn Bird.is_awake_in(self, room: Room) -> Bool { not @is_covered and @room() == room }

pub spec fn Bird.is_placed_like(self, other: Bird) -> Bool {
  @guest == other.guest
    and @cage == other.cage
    and @is_covered == other.is_covered
    and @mind.arrived_with == other.mind.arrived_with
}

// Only its mind has changed.
pub spec fn Bird.is_kept_like(self, other: Bird) -> Bool {
  @is_placed_like(other)
    and @toy == other.toy
    and @lesson == other.lesson
    and @mood == other.mood
    and identical(@familiarity, other.familiarity)
}

// Only its cage, its cover, its toy and its lesson may differ.
pub spec fn Bird.thinks_like(self, other: Bird) -> Bool {
  @guest == other.guest
    and @mood == other.mood
    and identical(@mind, other.mind)
    and identical(@familiarity, other.familiarity)
}

pub fn Bird.is_sulking(self) -> Bool { @mood <= 3 }

// How many more days together it would take for this bird to admire the other.
pub fn Bird.days_until_admiring(self, other: Guest) -> Int {
  if other.manner == @guest.taste { 0 } else { days_to_admire - (@familiarity.get(other) else 0) }
}

pub spec fn Bird.days_with(self, other: Guest) -> Int { @familiarity.get(other) else 0 }

// A bird admires another whose manner is to its taste, or that it has spent three days with.
pub spec fn Bird.looks_up_to(self, other: Guest) -> Bool {
  other != @guest and (other.manner == @guest.taste or @days_with(other) >= 3)
}

// A day together adds to the count, up to three, and a day apart takes one away.
pub spec fn days_after(days: Int, were_together: Bool) -> Int {
  if were_together { min(days + 1, 3) } else { max(days - 1, 0) }
}

pub fn Bird.admires(self, other: Guest) -> Bool {
  claim result == @looks_up_to(other)

  other != @guest and @days_until_admiring(other) == 0
}

pub fn Bird.idols_among(self, birds: [Bird]) -> List<Guest> {
  birds.map(other => other.guest).filter(other => @admires(other))
}

pub type Voice = bird(Guest) | lesson(pupil: Guest) | radio
pub data Sound { room: Room, voice: Voice, saying: Saying }

// What a listener does. To echo is to say back a phrase that it already knew. Only the pupil of a
// coax turns a stray.
pub type Response = copies | echoes | applauds | turns(Coax)

// Whether a listener gets a reaction by repeating this voice. A companion is delighted, and the
// keeper rewards the pupil, but the radio and other birds' lessons take no notice.
pub spec fn delights(listener: Guest, voice: Voice) -> Bool {
  voice is :bird(_) or voice == :lesson(listener)
}

// Outside its own lesson, a bird with the puzzle doesn't respond at all, and one with the bell says
// nothing back.
pub spec fn Bird.toy_allows(self, response: Response, voice: Voice) -> Bool {
  voice == :lesson(@guest) or (@toy != :puzzle and (@toy != :bell or response != :echoes))
}

// In its own lesson, a bird that's being coaxed turns that stray. Nothing else turns one.
pub spec fn Bird.lesson_allows(self, response: Response, voice: Voice) -> Bool {
  if voice == :lesson(@guest) and @lesson is some(:coax(coax)) {
    response == :turns(coax)
  } else {
    response is not :turns(_)
  }
}

// If this is the bird's own lesson, it's the one that the keeper set.
pub spec fn Bird.may_expect(self, sound: Sound) -> Bool {
  sound.voice != :lesson(@guest)
    or (@lesson is some(lesson) and lesson.said() == sound.saying.phrase)
}

pub fn Bird.hear(edit self, sound: Sound, day: Int, edit rng: Rng) -> Response? {
  proved require @may_expect(sound)

  // Nothing reaches a bird under a cover or in another room.
  claim if old @is_covered or room_of(old @cage) != sound.room {
    result is none and identical(self, old self)
  }

  // It takes in no word but the sound's.
  claim @is_kept_like(old self)
  claim every word in @mind.heard {
    (old @mind.heard).has(word) or sound.saying.phrase.words.has(word)
  }

  // In earshot, it takes in all of them, whatever toy it has.
  claim if not old @is_covered and room_of(old @cage) == sound.room {
    every word in sound.saying.phrase.words { @mind.heard.has(word) }
  }

  // It gains no phrase from a companion that it doesn't admire.
  claim if sound.voice is :bird(speaker) and not (old self).looks_up_to(speaker) {
    result != :copies and @mind.memories.size == old @mind.memories.size
  }

  claim if result is some(response) {
    (old self).toy_allows(response, sound.voice) and (old self).lesson_allows(response, sound.voice)
  }

  // It learns the phrase if it copies it, or trades a stray for a coax's result, and changes no
  // other.
  claim every words: List<Word> {
    if result is some(:turns(coax)) {
      @mind.is_turned(old @mind, words, coax)
    } else {
      @mind.follows(
        old @mind,
        words,
        words == sound.saying.phrase.words and result == :copies,
        words == sound.saying.phrase.words
          and result is some(:copies | :echoes)
          and delights(@guest, sound.voice),
      )
    }
  }

  if not @is_awake_in(sound.room) { return none }
  if sound.voice == :lesson(@guest) and @lesson is some(:coax(coax)) {
    @mind.turn(coax, day)
    return :turns(coax)
  }

  response = @respond(sound, edit rng)
  @mind.hear(sound.saying, if response == :copies { source_of(sound.voice) } else { none }, day)
  if sound.voice == :lesson(@guest) {
    @mind.reward(sound.saying.phrase, :peanut)
  } else if sound.voice is :bird(_) and response is some(:copies | :echoes) {
    // The speaker is delighted to hear its own words back.
    @mind.reward(sound.saying.phrase, :reaction)
  }

  response
}

fn Bird.respond(self, sound: Sound, edit rng: Rng) -> Response? {
  is_known = @mind.knows(sound.saying.phrase)
  if sound.voice == :lesson(@guest) {
    return if is_known { :echoes } else { :copies }
  }

  if @toy == :puzzle { return none }
  if not is_known and rng.below(100) < @copy_chance(sound.voice) { return :copies }

  :bird(speaker) = sound.voice else return none
  if is_known and @toy != :bell and rng.below(100) < echo_chance { return :echoes }
  applause_chance = if @admires(speaker) { applaud_idol_chance } else { applaud_other_chance }
  if rng.below(100) < applause_chance { :applauds } else { none }
}

fn Bird.copy_chance(self, voice: Voice) -> Int {
  match voice {
    :bird(speaker) => if @admires(speaker) { copy_idol_chance } else { 0 }
    :lesson(_) => copy_lesson_chance
    :radio => copy_radio_chance
  }
}

fn source_of(voice: Voice) -> Source {
  match voice {
    :bird(speaker) => :companion(speaker)
    :lesson(_) => :lesson
    :radio => :radio
  }
}

pub fn Bird.turns_to_speak(self) -> Int {
  if @is_covered or @toy == :bell { 0 } else if @is_sulking() { 1 } else { 2 }
}

pub fn Bird.speak(edit self, day: Int, edit rng: Rng) -> Utterance? { @mind.speak(day, edit rng) }

pub fn Bird.enjoy_reaction(edit self, said: Phrase) { @mind.reward(said, :reaction) }

pub spec fn Bird.has_slept(self, was: Bird, company: [Guest]) -> Bool {
  @is_placed_like(was)
    and identical(@mind.heard, was.mind.heard)
    and (every words: List<Word> { @mind.has_slept_on(words, was.mind) })
    and every other: Guest {
      @days_with(other) == days_after(was.days_with(other), company.has(other))
    }
}

// Ends the day, given the birds that were awake with this one. Returns what it has forgotten.
pub fn Bird.sleep(edit self, company: [Guest]) -> List<mind.Memory> {
  claim @has_slept(old self, company)

  @mood = (@mood + @mood_change(company)).clamp(0, 10)
  @slept_in = @room()
  for at, other in Guest.all {
    invariant every guest: Guest {
      @days_with(guest)
        == if Int(guest) < at {
          days_after((old self).days_with(guest), company.has(guest))
        } else {
          (old self).days_with(guest)
        }
    }

    days = @familiarity.get(other) else 0
    @familiarity[other] = (days + if company.has(other) { 1 } else { -1 }).clamp(0, days_to_admire)
  }

  @mind.sleep()
}

fn Bird.mood_change(self, company: [Guest]) -> Int {
  if @is_covered { return -2 }

  var change = if not company.is_empty() { 1 } else if @toy == :mirror { 0 } else { -2 }
  if @toy is not none { change += 1 }
  if @room() == :attic { change -= 1 }
  if @slept_in is some(last) and last != @room() { change -= 2 }
  change
}
