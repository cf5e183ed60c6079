// Sample text for the tests of words and splices, and a slow model of the words that it makes. The
// model goes by this table alone, and calls none of the game's code.

// A sign is an emoji that's also punctuation.
pub type Sort = letters | digits | picture | sign | mark | space

// `plain` is the sample without capitals or invisible characters, and with ASCII apostrophes and
// hyphens. Many samples take several code points, and share some of them.
pub table Sample | sort: Sort | typed: Str          | plain: Str {
  letter         | :letters   | "a"                 | "a"
  accented       | :letters   | "é"                 | "é"
  sea            | :letters   | "sea"               | "sea"
  capital        | :letters   | "Sea"               | "sea"
  possessive     | :letters   | "sea's"             | "sea's"
  compound       | :letters   | "sea-dog"           | "sea-dog"
  initials       | :letters   | "h.m.s"             | "h.m.s"
  ki             | :letters   | "कि"                | "कि"
  kee            | :letters   | "की"                | "की"
  chinese        | :letters   | "海"                | "海"
  digit          | :digits    | "7"                 | "7"
  arabic_digit   | :digits    | "\u{663}"           | "\u{663}"
  parrot         | :picture   | "🦜"                | "🦜"
  heart          | :picture   | "❤\u{fe0f}"         | "❤"
  bare_heart     | :picture   | "❤"                 | "❤"
  skull          | :picture   | "☠\u{fe0f}"         | "☠"
  astronaut      | :picture   | "👩\u{200d}🚀"      | "👩🚀"
  cook           | :picture   | "👩\u{200d}🍳"      | "👩🍳"
  thumb_up       | :picture   | "👍🏽"                | "👍🏽"
  thumb_down     | :picture   | "👎🏽"                | "👎🏽"
  skin_tone      | :picture   | "🏽"                | "🏽"
  france         | :picture   | "🇫🇷"                | "🇫🇷"
  england        | :picture   | england_flag        | england_flag
  scotland       | :picture   | scotland_flag       | scotland_flag
  information    | :picture   | "\u{2139}\u{fe0f}"  | "\u{2139}"
  digit_keycap   | :picture   | "1\u{fe0f}\u{20e3}" | "1\u{20e3}"
  hash_keycap    | :sign      | "#\u{fe0f}\u{20e3}" | "#\u{20e3}"
  shriek         | :sign      | "‼\u{fe0f}"         | "‼"
  hyphen         | :mark      | "-"                 | "-"
  true_hyphen    | :mark      | "\u{2010}"          | "-"
  no_break       | :mark      | "\u{2011}"          | "-"
  apostrophe     | :mark      | "’"                 | "'"
  curly_letter   | :mark      | "\u{2bc}"           | "'"
  stop           | :mark      | "."                 | "."
  comma          | :mark      | ","                 | ","
  colon          | :mark      | ":"                 | ":"
  slash          | :mark      | "/"                 | "/"
  semicolon      | :mark      | ";"                 | ";"
  shout          | :mark      | "!"                 | "!"
  question       | :mark      | "?\""               | "?\""
  quote          | :mark      | "“"                 | "“"
  bracket        | :mark      | "("                 | "("
  bracketed      | :mark      | "(…?!)"             | "(…?!)"
  em_dash        | :mark      | "—"                 | "—"
  en_dash        | :mark      | "–"                 | "–"
  hyphens        | :mark      | "--"                | "--"
  dots           | :mark      | "..."               | "..."
  ellipsis       | :mark      | "…"                 | "…"
  wide_comma     | :mark      | "，"                | "，"
  wide_stop      | :mark      | "。"                | "。"
  ampersand      | :mark      | "&"                 | "&"
  hash           | :mark      | "#"                 | "#"
  pounds         | :mark      | "£\u{200b}"         | "£"
  degrees        | :mark      | "°"                 | "°"
  copyright      | :mark      | "©"                 | "©"
  arrow          | :mark      | "↔"                 | "↔"
  star           | :mark      | "★"                 | "★"
  zero_width     | :mark      | "\u{200b}"          | ""
  soft_hyphen    | :mark      | "\u{ad}"            | ""
  text_style     | :mark      | "\u{fe0e}"          | ""
  space          | :space     | " "                 | " "
}

const england_flag = "🏴\u{e0067}\u{e0062}\u{e0065}\u{e006e}\u{e0067}\u{e007f}"
const scotland_flag = "🏴\u{e0067}\u{e0062}\u{e0073}\u{e0063}\u{e0074}\u{e007f}"

pub fn Sample.is_spoken(self) -> Bool { @sort is :letters | :digits }
pub fn Sample.is_emoji(self) -> Bool { @sort is :picture | :sign }

pub type Spoken = Sample where it.is_spoken()
pub type Unspoken = Sample where not it.is_spoken()
pub type Mark = Sample where it.sort == :mark

pub fn typed(line: [Sample]) -> Text { line.map(sample => copy sample.typed).join("") }

fn plain(line: [Sample]) -> Text { line.map(sample => copy sample.plain).join("") }

// Each sample by itself, with a space after it.
pub fn spaced(tokens: [Sample]) -> List<Sample> { tokens.flat_map(token => [token, :space]) }

// A word and what follows it, as in "sea," or "sea. ".
pub data Link { word: Spoken, gap: Unspoken, has_space: Bool }

// The links between two more words, as in "a sea,sea. a".
pub fn run_on(links: [Link]) -> List<Sample> {
  var line: List<Sample> = [:letter, :space]
  for link in links {
    line.extend([link.word, link.gap])
    if link.has_space { line.push(:space) }
  }

  line + [:letter]
}

fn tokens_of(line: [Sample]) -> List<[Sample]> { line.split_where(sample => sample == :space) }

// The line in quotes, with one space between any two tokens that can be seen.
pub fn model_printed(line: [Sample]) -> Text {
  visible = tokens_of(line).filter(token => not plain(token).is_empty())
  "\"{visible.map(token => typed(token)).join(" ")}\""
}

pub fn model_words(line: [Sample]) -> List<Text> {
  tokens_of(line).flat_map(token => words_in(token).map(word => plain(without_outer_signs(word))))
}

fn words_in(token: [Sample]) -> List<List<Sample>> {
  has_letters = token.any(sample => sample.is_spoken())
  var words = List<List<Sample>>(), gap = List<Sample>()
  for sample in token {
    if not (sample.is_spoken() or (sample.is_emoji() and not has_letters)) {
      gap.push(sample)
      continue
    }

    if words.last()?.last() is some(before) and holds_together(before, plain(gap), sample) {
      words[words.size - 1] += gap + [sample]
    } else {
      words.push([sample])
    }

    gap.clear()
  }

  words
}

fn holds_together(before: Sample, gap: Str, after: Sample) -> Bool {
  gap is "" | "-" | "'" | "."
    or (gap is "," | ":" | "/" and before.sort == :digits and after.sort == :digits)
}

fn without_outer_signs(word: [Sample]) -> [Sample] {
  first = word.find_where(sample => sample.sort == :picture) else return word
  last = word.find_last_where(sample => sample.sort == :picture) else first
  word[first..last + 1]
}
