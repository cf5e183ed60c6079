// What counts as a word: where one ends, and which spellings are the same. A token is what stands
// between two spaces.
import unicode

// A word as a bird hears it, with no capitals, no punctuation around it, and only plain apostrophes
// and hyphens inside it.
pub type Word = Text

// Cuts a token into pieces with one word each, and returns none if it has no word. It makes "sea—"
// and "home!" of "sea—home!", and "🦜," and "🐶" of "🦜,🐶".
pub fn split_at_pauses(token: Str) -> List<Text>? {
  characters = characters_of(token)
  made_of = try word_kind(characters)
  var pieces = List<Text>(), start = 0, at = 0
  var has_word = false, was_digit = false, marks = List<Char>()
  for character in characters {
    // Marks part any two emoji, so a sign may be a word in a piece that has no picture.
    if character.kind == made_of or (made_of == :picture and character.kind == :sign) {
      is_digit = character.kind == :letter and unicode.is_digit(first_code_point(character.text))
      if has_word and is_pause(marks, was_digit and is_digit) {
        pieces.push(token[start..at])
        start = at
      }

      has_word = true
      was_digit = is_digit
      marks.clear()
    } else if character.kind != :invisible {
      marks.push(plain(first_code_point(character.text)))
    }

    at += character.text.size
  }

  pieces.push(token[start..])
  pieces
}

// Whether these marks part two words even without a space. Any do, but for one hyphen, apostrophe
// or full stop, and the mark in 1,000, 9:30 or 1/2.
fn is_pause(marks: [Char], is_between_digits: Bool) -> Bool {
  match marks {
    [] | ['-' | '\'' | '.'] => false
    [',' | ':' | '/'] => not is_between_digits
    else => true
  }
}

// A range of bytes in a token.
pub data Span { start: Size, end: Size }

// The first token without the marks around it.
pub fn find_word(written: Str) -> Span? {
  characters = characters_of(written.cut(' ').0)
  made_of = try word_kind(characters)
  var span: Span? = none, at = 0
  for character in characters {
    end = at + character.text.size
    if character.kind == made_of { span = Span { start: span?.start else at, end } }
    at = end
  }

  span
}

// The first token's word, spelled the one way that all of its spellings share.
pub fn as_heard(written: Str) -> Word? {
  word = try find_word(written)
  var spelling = ""
  for c in written[word.start..word.end].chars {
    if is_visible(c) or is_flag_tag(c) { spelling.push_char(c) }
  }

  var heard = ""
  for c in without_capitals(spelling).chars { heard.push_char(plain(c)) }
  heard
}

// Unicode lowers the Turkish İ to an i with a second dot, which may come after another accent.
fn without_capitals(spelling: Str) -> Text {
  key = unicode.name_key(spelling)
  if not key.contains("\u{307}") { return key }

  var lowered = "", is_on_i = false
  for c in unicode.nfd(key).chars {
    is_on_i = c == 'i' or (is_on_i and unicode.category(c) == :nonspacing_mark)
    if not (is_on_i and c == '\u{307}') { lowered.push_char(c) }
  }

  unicode.nfc(lowered)
}

// Makes "sea", "dog" and "s" of "sea-dog's". Owners hear these, but birds don't.
pub fn parts_of(word: Word) -> List<Word> {
  unicode.split_where(word, c => c is '-' | '\'').map(part => copy part)
}

pub fn is_invisible(token: Str) -> Bool {
  characters_of(token).all(character => character.kind == :invisible)
}

// What a reader sees as one character, such as a letter with its accents, or a whole emoji.
data Character { text: Str, kind: Kind }

type Kind =
  | letter   // A digit counts as one.
  | picture  // This is any emoji but a sign.
  | sign     // This is an emoji that's also punctuation or a sign, such as ‼️ or ↔️.
  | mark     // This is any other punctuation or symbol.
  | invisible

// What a token's word is made of. Beside a letter, any emoji is just a mark, and beside a picture,
// so is a sign.
fn word_kind(token: [Character]) -> Kind? {
  for kind in [Kind.letter, :picture, :sign] {
    if token.any(character => character.kind == kind) { return kind }
  }

  none
}

// Unicode ties a skin tone to whatever it follows, but it's only ever part of an emoji.
fn characters_of(token: Str) -> List<Character> {
  var characters = List<Character>()
  for grapheme in unicode.graphemes(token) {
    after_first = grapheme[first_code_point(grapheme).utf8_size()..]
    (_, rest) = unicode.split_prefix_where(after_first, c => not is_mark(c))
    if rest.is_empty() or is_emoji(grapheme) {
      characters.push(Character(grapheme))
    } else {
      characters.extend([Character(grapheme[..grapheme.size - rest.size]), Character(rest)])
    }
  }

  characters
}

fn Character.new(text: Str) -> Character {
  c = first_code_point(text)
  kind: Kind = if not is_visible(c) {
    :invisible
  } else if is_emoji(text) {
    if is_mark(c) and unicode.category(c) != :other_symbol { :sign } else { :picture }
  } else {
    if is_mark(c) { :mark } else { :letter }
  }

  Character { text, kind }
}

fn first_code_point(character: Str) -> Char {
  character.chars.first() else panic("a character has a code point")
}

// Those before U+2300, such as #, © and ‼, are everyday type unless the rest of the character asks
// for an emoji or a keycap. A digit needs the keycap.
fn is_emoji(character: Str) -> Bool {
  c = first_code_point(character)
  asks_for_emoji = character.contains("\u{fe0f}") and not c.is_digit()
  (c >= '\u{2300}' or asks_for_emoji or character.contains("\u{20e3}")) and is_listed_as_emoji(c)
}

data CodeRange { first: Int, last: Int }

const emoji_ranges: List<CodeRange> = ranges_with("Emoji")

// Unicode gives the first and last code point of each range in one flat list, in rising order.
fn ranges_with(property: Str) -> List<CodeRange> {
  ends = unicode.property_ranges(property) else panic("Unicode has this property")
  ends.chunks(2).map(pair => CodeRange { first: pair[0], last: pair[1] })
}

fn is_listed_as_emoji(c: Char) -> Bool {
  at = emoji_ranges.partition_point(range => range.last < Int(c))
  emoji_ranges.get(at) is some(range) and range.first <= Int(c)
}

// Unicode calls one of the apostrophes a letter, so this goes by the plain one.
fn is_mark(c: Char) -> Bool { unicode.is_punctuation_or_symbol(plain(c)) }

fn is_visible(c: Char) -> Bool { not (c.is_space() or unicode.is_default_ignorable(c)) }

// These are invisible, but they tell the flags of England, Scotland and Wales apart.
fn is_flag_tag(c: Char) -> Bool { c is '\u{e0020}'..='\u{e007f}' }

// There's one apostrophe and one hyphen, however each is typed.
table plain(c: Char) -> Char {
  '\u{2018}' or '\u{2019}' or '\u{2bc}' or '\u{b4}' or '`' => '\''
  '\u{2010}' or '\u{2011}' => '-'
  else                     => c
}
