// What counts as a word: where one ends, and which spellings are the same. A token is what stands
// between two spaces.
import unicode

// A word as a bird hears it, with no capitals, no punctuation around it, and only plain apostrophes
// and hyphens inside it.
pub type Word = Text

pub fn is_visible(c: Char) -> Bool { not (c.is_space() or unicode.is_default_ignorable(c)) }

// There's one apostrophe and one hyphen, however each is typed.
table plain(c: Char) -> Char {
  '\u{2018}' or '\u{2019}' or '\u{2bc}' or '\u{b4}' or '`' => '\''
  '\u{2010}' or '\u{2011}' => '-'
  else                     => c
}

// Unicode calls one of the apostrophes a letter, so this goes by the plain one.
fn is_mark(c: Char) -> Bool { unicode.is_punctuation_or_symbol(plain(c)) }

// A letter or a digit, unless it's drawn as an emoji, as in ℹ️ or a keycap.
fn is_spoken(c: Char, character: Str) -> Bool {
  is_visible(c) and not is_mark(c) and not is_emoji(c, character)
}

// The first and last code point of each range.
const emoji_ranges: List<Int> = unicode.property_ranges("Emoji") else panic("Unicode lists emoji")

// `c` is the character's first code point. Those before U+2300, such as #, © and ‼, are everyday
// type unless the rest of the character asks for an emoji or a keycap. A digit needs the keycap.
fn is_emoji(c: Char, character: Str) -> Bool {
  asks_for_emoji = character.contains("\u{fe0f}") and not c.is_digit()
  if not (c >= '\u{2300}' or asks_for_emoji or character.contains("\u{20e3}")) { return false }

  at = emoji_ranges.partition_point(code => code < Int(c))
  at % 2 == 1 or emoji_ranges.get(at) == Int(c)
}

// Any emoji but those that are also punctuation or a sign, such as ‼️ and ↔️.
fn is_picture(c: Char, character: Str) -> Bool {
  is_emoji(c, character) and (unicode.category(c) == :other_symbol or not is_mark(c))
}

// These are invisible, but they tell the flags of England, Scotland and Wales apart.
fn is_flag_tag(c: Char) -> Bool { c is '\u{e0020}'..='\u{e007f}' }

// What a reader sees as one character each, such as a letter with its accents, or a whole emoji.
// Unicode ties a skin tone to whatever it follows, but it's only ever part of an emoji.
fn characters(token: Str) -> List<Str> {
  var found = List<Str>()
  for grapheme in unicode.graphemes(token) {
    c = grapheme.char_list()[0]
    (_, rest) = unicode.split_prefix_where(grapheme[c.utf8_size()..], next => not is_mark(next))
    if rest.is_empty() or is_emoji(c, grapheme) {
      found.push(grapheme)
    } else {
      found.extend([grapheme[..grapheme.size - rest.size], rest])
    }
  }

  found
}

// Whether these marks part two words even without a space. Any do, but for one hyphen, apostrophe
// or full stop, and the mark in 1,000, 9:30 or 1/2.
fn is_pause(marks: [Char], is_between_digits: Bool) -> Bool {
  match marks {
    [] | ['-' | '\'' | '.'] => false
    [',' | ':' | '/'] => not is_between_digits
    else => true
  }
}

// Makes "sea—" and "home!" of "sea—home!", and "🦜," and "🐶" of "🦜,🐶". In a token with a letter
// or a digit, an emoji is just another mark.
pub fn split_at_pauses(token: Str) -> List<Text> {
  is_all_marks = find_span(token, is_spoken) is none
  var pieces = List<Text>(), start = 0, at = 0
  var has_word = false, was_digit = false, marks = List<Char>()
  for character in characters(token) {
    c = character.char_list()[0]
    if is_spoken(c, character) or (is_all_marks and is_emoji(c, character)) {
      is_digit = unicode.is_digit(c) and not is_all_marks  // A keycap isn't one.
      if has_word and is_pause(marks, was_digit and is_digit) {
        pieces.push(token[start..at])
        start = at
      }

      has_word = true
      was_digit = is_digit
      marks.clear()
    } else if is_visible(c) {
      marks.push(plain(c))
    }

    at += character.size
  }

  pieces.push(token[start..])
  pieces
}

// A range of bytes in a token.
pub data Span { start: Size, end: Size }

// Goes from the first character that fits to the last. `fits` is given its first code point too.
pub fn find_span(token: Str, fits: fn(Char, Str) -> Bool) -> Span? {
  var span: Span? = none, at = 0
  for character in characters(token) {
    if fits(character.char_list()[0], character) {
      span = Span { start: span?.start else at, end: at + character.size }
    }

    at += character.size
  }

  span
}

// The first token without the marks around it. One that's all marks is a word only if it has an
// emoji. Beside a picture such as 🦜, an emoji such as ‼️ is just punctuation.
pub fn find_word(written: Str) -> Span? {
  token = written.cut(' ').0
  find_span(token, is_spoken) else find_span(token, is_picture) else find_span(token, is_emoji)
}

pub fn as_heard(token: Str) -> Word? {
  word = try find_word(token)
  var spelling = ""
  for c in token[word.start..word.end].chars {
    if is_visible(c) or is_flag_tag(c) { spelling.push_char(c) }
  }

  var heard = ""
  for c in without_capitals(spelling).chars { heard.push_char(plain(c)) }
  heard
}

// Unicode lowers the Turkish İ to an i with a second dot, which may come after another accent.
fn without_capitals(spelling: Str) -> Text {
  key = unicode.name_key(spelling)
  if not key.contains("\u{307}") { return key }

  var lowered = "", is_on_i = false
  for c in unicode.nfd(key).chars {
    is_on_i = c == 'i' or (is_on_i and unicode.category(c) == :nonspacing_mark)
    if not (is_on_i and c == '\u{307}') { lowered.push_char(c) }
  }

  unicode.nfc(lowered)
}

// Makes "sea", "dog" and "s" of "sea-dog's". Owners hear these, but birds don't.
pub fn parts_of(word: Word) -> List<Word> {
  unicode.split_where(word, c => c is '-' | '\'').map(part => copy part)
}
