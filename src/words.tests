// The words that a phrase is found to have. words_in_play.tests tries them in the game.
import ./phrase { known, parse }
import ./samples {
  Link, Mark, Sample, Spoken, Unspoken, model_printed, model_words, run_on, spaced, typed,
}

fn expect_like_model(line: [Sample]) {
  if model_words(line).is_empty() {
    expect parse(typed(line)) fails :blank
  } else {
    said = parse(typed(line))
    expect said.words == model_words(line) and said.quoted() == model_printed(line)
  }
}

fn chars_with(property: Str) -> List<Char> {
  ranges = unicode.property_ranges(property) else panic("no property {property}")
  var chars = List<Char>()
  for range in ranges.chunks(2) {
    for code in range[0]..=range[1] { chars.push(Char.of(u32(code)) else continue) }
  }

  chars
}

// Every emoji, as a keyboard sends it.
fn every_emoji() -> List<Text> {
  chars_with("Emoji").map(c => if c <= '9' { "{c}\u{fe0f}\u{20e3}" } else { "{c}\u{fe0f}" })
}

fn every_mark() -> List<Text> { (chars_with("P") + chars_with("S")).map(c => "{c}") }

const hyphens: List<Text> = ["-", "\u{2010}", "\u{2011}"]
const apostrophes: List<Text> = ["'", "\u{2019}", "\u{2018}", "\u{2bc}", "\u{b4}", "`"]

// The only marks that may stand inside a word.
fn is_inner(marks: Text) -> Bool { hyphens.has(marks) or apostrophes.has(marks) or marks == "." }
fn is_inner_in_number(marks: Text) -> Bool { is_inner(marks) or marks is "," | ":" | "/" }

fn expect_words(left: Text, marks: Str, right: Text, is_one_word: Bool) {
  line = "{left}{marks}{right}"
  said = known(line)
  expect said.quoted() == "\"{line}\""
  if is_one_word { expect said.words.size == 1 } else { expect said.words == [left, right] }
}

// Where a word ends.

test "a phrase has the words that were typed, whatever parts them" (links: [Link]) {
  expect_like_model(run_on(links))
}

test "every short line has the words that the model finds" {
  set_time_limit(120s)
  alphabet = [Sample.letter, :digit, :parrot, :shriek, :stop, :comma, :zero_width, :space]
  for number in 0..alphabet.size.pow(5) {
    expect_like_model(
      List.filled_by(5, at => alphabet[number / alphabet.size.pow(at) % alphabet.size])
    )
  }
}

test "every mark and emoji parts words, but for the few that stand inside one" {
  set_time_limit(120s)
  for mark in every_mark() + every_emoji() {
    expect_words("a", mark, "b", is_inner(mark))
    expect_words("1", mark, "2", is_inner_in_number(mark))
  }
}

type Between = Unspoken where it != :space

test "a mark stands inside a word only by itself" (left: Spoken, run: [Between], right: Spoken) {
  expect_like_model([left] + run + [right])
}

test "every pair of marks parts words, unless one is invisible" {
  set_time_limit(120s)
  edges = [Sample.letter, :accented, :chinese, :digit, :arabic_digit]
  (left, right) = (each(edges), each(edges))
  marks = Sample.all.filter(sample => not sample.is_spoken() and sample != :space)
  for first in marks {
    for second in marks { expect_like_model([left, first, second, right]) }
  }
}

test "Chinese and Thai are parted only at spaces and punctuation" {
  expect known("我爱大海，大海爱我").words == ["我爱大海", "大海爱我"]
  expect known("ฉันรักทะเล มาก").words == ["ฉันรักทะเล", "มาก"]
}

test "a number keeps its commas and colons" {
  expect known("1,000 at 9:30,sharp,2").words == ["1,000", "at", "9:30", "sharp", "2"]
}

// Which spellings are the same word.

test "capitals, punctuation and spacing don't change how a phrase sounds" {
  expect known("  Who’s a   PRETTY girl, then?").words == ["who's", "a", "pretty", "girl", "then"]
  expect known("¡Olé, CAFÉ!").sounds_like(known("olé cafe\u{301}"))
  expect known("po\u{ad}lice \u{200b} dog").words == ["police", "dog"]
  expect not known("good boy").sounds_like(known("boy good"))
}

test "two words sound alike just if a reader sees the same word" {
  wordy = Sample.all.filter(sample => sample.is_spoken() or sample.is_emoji())
  for one in wordy {
    for other in wordy {
      expect known(one.typed).sounds_like(known(other.typed)) == (one.plain == other.plain)
    }
  }
}

type Trimming = Sample where it.sort is :mark | :sign
type Core = Sample where it.is_spoken() or (it.sort == :picture and it != :skin_tone)

test "no marks or signs around a word change it" (
  before: [Trimming],
  word: Core,
  after: [Trimming],
) {
  line: List<Sample> = before + [word] + after
  expect known(typed(line)).words.has(word.plain)
  expect_like_model(line)
}

type ApostropheAt = Int where 0 <= it < 6
type HyphenAt = Int where 0 <= it < 3
type Key = letter | digit | parrot | stop | space | apostrophe(ApostropheAt) | hyphen(HyphenAt)

// If `is_plain`, every apostrophe and hyphen is the ASCII one.
fn keyed(keys: [Key], is_plain: Bool) -> Text {
  typed: List<Text> = keys.map(key => match key {
    :letter => "a"
    :digit => "1"
    :parrot => "🦜"
    :stop => "."
    :space => " "
    :apostrophe(at) => apostrophes[if is_plain { 0 } else { at }]
    :hyphen(at) => hyphens[if is_plain { 0 } else { at }]
  })

  typed.join("")
}

test "the kind of apostrophe or hyphen makes no difference, wherever it stands" (keys: [Key]) {
  line = "so {keyed(keys, is_plain: false)}"
  expect known(line).sounds_like(known("so {keyed(keys, is_plain: true)}"))
  expect known(line).quoted() == "\"{line.words().list().join(" ")}\""
}

test "an apostrophe isn't a hyphen, and neither is left out of a word" {
  expect known("we{each(apostrophes)}re re{each(hyphens)}sign").words == ["we're", "re-sign"]
}

test "every capital sounds like its small letter, however it's composed or accented" {
  set_time_limit(120s)
  accent = each("", "\u{301}", "\u{323}")
  for capital in chars_with("Lu") + chars_with("Lt") {
    small = known("a{unicode.lower_char(capital)}{accent}a")
    word = "A{capital}{accent}A"
    for spelling in [word, unicode.nfd(word), unicode.nfc(word), unicode.lower(word)] {
      expect known(spelling).words == small.words
    }
  }
}

test "no other dot or accent is lost with a capital" {
  letters = known("I \u{131} Í Ï \u{1eca} Z Ż E Ė J J\u{307} IZ IŻ").words
  expect Set.of(letters).size == letters.size
}

// Bare marks and emoji.

test "marks that stand alone print as typed, but are no part of the phrase" (tokens: [Sample]) {
  expect_like_model(spaced(tokens))
}

test "every emoji is a word by itself, and no other punctuation or symbol is" {
  emoji = Set.of(chars_with("Emoji"))
  for mark in chars_with("P") + chars_with("S") {
    if emoji.has(mark) {
      expect known("so {mark}\u{fe0f}").words == ["so", unicode.lower("{mark}")]
    } else {
      expect known("so {mark}").words == ["so"]
    }
  }

  for mark in chars_with("Emoji_Presentation") { expect known("{mark}").words == ["{mark}"] }
}

test "every emoji is a word of its own, and no picture hides a word that it touches" {
  emoji = Set.of(chars_with("Emoji"))
  var sounds = Set<Word>()
  for code in 0x2500..0x1fb00 {
    picture = Char.of(u32(code)) else continue
    if unicode.category(picture) != :other_symbol { continue }

    expect known("{picture}\u{fe0f}sea{picture}\u{fe0f}").words == ["sea"]
    if not emoji.has(picture) {
      expect parse("{picture}\u{fe0f}") fails :blank
      continue
    }

    drawn = known("{picture}\u{fe0f}")
    expect drawn.sounds_like(known("{picture}")) and not sounds.has(drawn.words[0])
    sounds.add(drawn.words[0])
  }
}

test "a digit is an emoji only on a keycap" {
  expect known("a1\u{fe0f}b 2\u{fe0f}\u{20e3}").words == ["a1b", "2\u{20e3}"]
}

test "a mark that isn't an emoji is no part of one, and parts two as it would two letters" {
  set_time_limit(120s)
  emoji = Set.of(chars_with("Emoji").map(c => "{c}"))
  for mark in every_mark() + apostrophes {
    if emoji.has(mark) and mark >= "\u{2300}" { continue }

    expect known("{mark}🦜{mark}").words == ["🦜"]
    expect_words("🦜", mark, "🐶", is_inner(mark))
  }
}

test "every emoji is parted from another by a mark, and is the same word with marks around it" {
  for emoji in every_emoji() {
    word = known(emoji).words[0]
    expect known("★{emoji}★").words == [word]
    expect known("{emoji},🦜★{emoji}/{emoji}").words == [word, "🦜", word, word]
    expect known("🦜{emoji}🦜").words.size == 1
  }
}

// A skin tone is left out, since it would change the emoji before it.
type Emoji = Sample where it.is_emoji() and it != :skin_tone
type Adorned { before: List<Mark>, emoji: Emoji }

test "a row of emoji is parted just where letters would be" (row: [Adorned], ending: [Mark]) {
  var line: List<Sample> = [:letter, :space]
  for item in row { line += item.before + [item.emoji] }
  expect_like_model(line + ending)
}

test "every pair of marks parts two emoji, unless one is invisible" {
  marks = Sample.all.filter(sample => sample.sort == :mark)
  for first in marks {
    for second in marks { expect_like_model([:parrot, first, second, :digit_keycap]) }
  }
}
