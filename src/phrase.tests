import random
import ./samples { Link, Sample, run_on, typed }

test "a phrase is printed as it was typed, in one pair of quotes" {
  expect known("Hello,  Sailor!").quoted() == `"Hello, Sailor!"`
  expect known(`"Hello, Sailor!"`).quoted() == `"Hello, Sailor!"`
  expect known(`"Yes" or "no"`).quoted() == `""Yes" or "no""`
}

test "any script or emoji can be said, but not a blank or a control character" {
  expect known("こんにちは 🦜 !!!").words == ["こんにちは", "🦜"]
  expect parse(each("", " \t", `""`, `" "`, "\u{200b} \u{feff}")) fails :blank
  expect parse("red \u{1b}[31m") fails :control_characters
}

test "any text is either refused or has words" (text: Text) {
  phrase = parse(text) catch _ { return }
  expect not phrase.words.is_empty() and phrase.words.all(word => not word.is_empty())
}

fn spliced(first: Str, second: Str, seed: Int = 0) -> Text? {
  var rng = random.new(seed)
  joint = try find_joint(known(first), known(second), edit rng)
  splice(known(first), known(second), joint).quoted()
}

test "a splice joins its sources at the word they share" {
  expect spliced("Polly wants a cracker!", "He wants revenge.") == `"Polly wants revenge."`
  expect spliced("Mind the gap.", "The Lord is my shepherd.") == `"Mind the Lord is my shepherd."`
  expect spliced("Hello—sailor, dear", "A sailor...is drunk") == `"Hello—sailor...is drunk"`
  expect spliced("Hello, sailor!", "This sailor is drunk.") == `"Hello, sailor is drunk."`
}

test "every shared word can be the joint" {
  var seen = Set<Text>()
  for seed in 0..40 { seen.add(spliced("x a b", "b y a z", seed) else "none") }
  expect seen == Set.of<Text>([`"x a z"`, `"x a b y a z"`])
}

test "there's no splice unless both sources add something to a shared word" {
  expect spliced("Mind the gap", "Pretty Polly") is none
  expect spliced("Polly wants tea", "Dear Polly dear") is none
  expect spliced("I want tea now", "More tea") is none
}

test "a word with a hyphen or an apostrophe isn't spliced with its parts" {
  whole = each("An old sea-dog barks", "The old sea's calm")
  expect spliced(whole, "A sea view") is none and spliced("A sea view", whole) is none
}

test "a mark that stands alone isn't a shared word" {
  expect spliced("Tea & cake", "Rum & ruin") is none
}

test "two different emoji aren't a shared word" {
  expect spliced("Hot ☀️ is the day", "We ❤️ you") is none
}

test "the shared word is printed with its accents, in any script, and even if it's all marks" {
  expect spliced("Un CAFÉ, merci", "Le café? Jamais") == `"Un CAFÉ? Jamais"`
  expect spliced("Un Café noir", "le café! oui") == `"Un Café! oui"`
  expect spliced("Un cafe\u{301} noir", "café au lait") == "\"Un cafe\u{301} au lait\""
  expect spliced("Привет, «Мир» мой", "мир! труд") == `"Привет, «Мир! труд"`
  expect spliced("Pretty 🦜 here", "One 🦜 more") == `"Pretty 🦜 more"`
  expect spliced("Un café noir", "The cafe closed") is none
}

test "a splice reads as the words that it has" (start: [Link], end: [Link]) {
  first = known(typed(run_on(start)))
  second = known(typed(run_on(end)))
  var rng = random.new(0)
  made = splice(first, second, find_joint(first, second, edit rng) else return)
  expect known(made.quoted()).words == made.words
}

type Visible = Sample where not it.plain.is_blank()

// Each token by itself, as in "Sea! 🦜 & ".
fn shouted(tokens: [Visible]) -> Text {
  tokens.map(token => "{token.typed}{if token.is_spoken() { "!" } else { "" }} ").join("")
}

// Each phrase has the `shared` token, which may be a word or a bare mark, and may share others.
test "a splice joins at a shared word, and never at a bare mark" (
  shared: Visible,
  starts: (List<Visible>, List<Visible>),
  ends: (List<Visible>, List<Visible>),
  seed: Int,
) {
  start = starts.0 + [shared] + starts.1
  end = ends.0 + [shared] + ends.1

  // It may be printed as any start of the first, a word of both, and the rest of the second.
  var allowed = List<Text>()
  for leave, token in start {
    for enter, other in end {
      if token.plain != other.plain or token.sort == :mark { continue }
      allowed.push("\"- so {shouted(start[..leave + 1] + end[enter + 1..])}then !\"")
    }
  }

  made = spliced("- so {shouted(start)}", "{shouted(end)}then !", seed)
  expect if made is some(printed) { allowed.has(printed) } else { allowed.is_empty() }
}

// Ways to write three words, so that generated phrases often share one.
table Spelling | typed: Str     | heard: Str {
  accented     | "café"         | "café"
  shouted      | "¡CAFÉ!"       | "café"
  combining    | "Cafe\u{301}," | "café"
  unaccented   | "cafe"         | "cafe"
  bracketed    | "(Cafe)"       | "cafe"
  noise        | "⁉\u{fe0f}"    | "⁉"
}

fn spelled(tokens: [Spelling]) -> Text { tokens.map(token => copy token.typed).join(" ") }

test "a splice prints just the words of its sources" (
  start: [Spelling],
  end: [Spelling],
  seed: Int,
) {
  first = known("so {spelled(start)}")
  second = known("{spelled(end)} then")
  var rng = random.new(seed)
  joint = find_joint(first, second, edit rng) else return

  printed = known(splice(first, second, joint).quoted())
  middle = (start[..joint.leave - 1] + end[joint.enter..]).map(token => copy token.heard)
  expect printed.words.join(" ") == "so {middle.join(" ")} then"
}
