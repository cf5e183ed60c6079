// Phrases, and how two of them are spliced.
import random { Rng }
import unicode
import ./words { Word, as_heard, find_word, is_invisible, split_at_pauses }

// A bare mark is punctuation or a symbol that stands alone. It's printed, but isn't a word.
pub type Phrase {
  pub readonly words: List<Word>,
  opening: Text,        // These are the bare marks before the first word.
  written: List<Text>,  // Each word as it's printed, with any spaces and bare marks after it.
} where words.size == written.size
  // What the player reads is what the birds hear, word for word, so no word is a bare mark.
  claim every at, word in @words { as_heard(@written[at]) == word }

pub table Unsayable  | message: Str {
  blank              | "A phrase needs at least one word."
  control_characters | "No parrot can pronounce a control character."
}

pub fn parse(text: Str) -> Phrase {
  tokens = unicode.words(without_quotes(unicode.trim(text)))
  if tokens.any(token => token.char_list().any(c => c.is_unsafe_to_print())) {
    fail Unsayable.control_characters
  }

  var opening = "", written = List<Text>()
  for token in tokens {
    if split_at_pauses(token) is some(pieces) {
      if not written.is_empty() { written[written.size - 1].add(" ") }
      written += pieces
    } else if not is_invisible(token) {
      if written.is_empty() {
        opening += "{token} "
      } else {
        written[written.size - 1] += " {token}"
      }
    }
  }

  if written.is_empty() { fail Unsayable.blank }
  words = written.map(token => as_heard(token) else panic("each piece of a token has a word"))
  Phrase { words, opening, written }
}

// For the phrases that come with the game.
pub fn known(text: Str) -> Phrase {
  parse(text) catch _ { panic("the game's own phrases can be said") }
}

fn without_quotes(text: Str) -> Str {
  for (open, close) in [("\"", "\""), ("“", "”")] {
    inside = text.strip_prefix(open)?.strip_suffix(close) else continue
    if not inside.contains(close) { return inside }
  }

  text
}

pub fn Phrase.sounds_like(self, other: Phrase) -> Bool { @words == other.words }

pub fn Phrase.quoted(self) -> Text { "\"{@opening}{@written.join("")}\"" }

// Where a splice leaves its first source, and where it enters its second.
pub data Joint { leave: Size, enter: Size }

// Both sources have the same word there, and each adds at least one word besides it.
pub fn is_joint(first: Phrase, second: Phrase, joint: Joint) -> Bool {
  0 < joint.leave < first.words.size
    and joint.enter < second.words.size - 1
    and first.words[joint.leave] == second.words[joint.enter]
}

// The words at which a splice may enter this phrase, which are all but its last.
fn Phrase.entries(self) -> [Word] { @words.first_items(max(@words.size - 1, 0)) }

// Picks one of the places where `first` can run on into `second`, if there is one.
pub fn find_joint(first: Phrase, second: Phrase, edit rng: Rng) -> Joint? {
  claim if result is some(joint) { is_joint(first, second, joint) }

  enterable = Set.of(second.entries())
  leave = try pick_position(first.words, edit rng, (at, word) => at > 0 and enterable.has(word))
  enter = try pick_position(second.entries(), edit rng, (_, word) => word == first.words[leave])
  Joint { leave, enter }
}

pub spec fn is_earliest(first: Phrase, second: Phrase, joint: Joint) -> Bool {
  is_joint(first, second, joint) and every other: Joint {
    if is_joint(first, second, other) {
      joint.leave < other.leave or (joint.leave == other.leave and joint.enter <= other.enter)
    }
  }
}

// The first of those places in `first`, and then in `second`.
pub fn earliest_joint(first: Phrase, second: Phrase) -> Joint? {
  claim if result is some(joint) {
    is_earliest(first, second, joint)
  } else {
    every joint: Joint { not is_joint(first, second, joint) }
  }

  enterable = Set.of(second.entries())
  for leave, word in first.words {
    if leave > 0 and enterable.has(word) {
      return Joint { leave, enter: try second.entries().find(word) }
    }
  }

  none
}

inline fn pick_position(words: [Word], edit rng: Rng, fits: fn(Size, Word) -> Bool) -> Size? {
  var positions = List<Size>()
  for at, word in words {
    if fits(at, word) { positions.push(at) }
  }

  if positions.is_empty() { none } else { positions[rng.below(positions.size)] }
}

pub fn splice(first: Phrase, second: Phrase, joint: Joint) -> Phrase {
  proved require is_joint(first, second, joint)

  // It's the first source up to and including the shared word, and the second from that word on.
  claim result.words[..joint.leave + 1] == first.words[..joint.leave + 1]
  claim result.words[joint.leave..] == second.words[joint.enter..]
  claim every word in result.words { first.words.has(word) or second.words.has(word) }

  var written = first.written[..joint.leave] + second.written[joint.enter..]
  if blend(first.written[joint.leave], second.written[joint.enter]) is some(blended)
      and as_heard(blended) == first.words[joint.leave] {
    written[joint.leave] = blended
  }

  words = first.words[..joint.leave] + second.words[joint.enter..]
  Phrase { words, opening: first.opening, written }
}

// Spells a shared word with the capitals that lead up to it, and the punctuation that follows it.
// This is only a proposal, which `splice` takes if it still sounds like that word.
fn blend(leaving: Str, entering: Str) -> Text? {
  leaving[..(try find_word(leaving)).end] + entering[(try find_word(entering)).end..]
}
