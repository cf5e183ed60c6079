import ./keeper { Game, Pickup, buttons_last_day }
import ./phrase { known }

fn verdict_on(lines: [Str]) -> Verdict {
  expected = Expectations {
    vocabulary: ["Bless you.", "Let us pray.", "All rise.", "Good evening."].map(own => known(own)),
    sore_words: ["rum"],
    wish: "amen",
  }

  judge(expected, lines.map(line => known(line)))
}

// The verdict on the whole vocabulary, followed by these lines.
fn verdict_with(extra: [Str]) -> Verdict {
  verdict_on(["good evening", "ALL RISE!", "Let us pray.", "Bless you."] + extra)
}

fn Verdict.reward(self) -> (Int, Int) { (@stars, @tip) }

test "the same vocabulary, in any order, earns five stars and the full tip" {
  expect verdict_with([]).reward() == (5, 40)
}

test "each missing phrase costs a star, and silence gets one star" {
  verdict = verdict_on(["Bless you.", "All rise.", "Good evening."])
  expect verdict.missed == [known("Let us pray.")] and verdict.reward() == (4, 32)
  expect verdict_on(["Bless you.", "All rise."]).reward() == (3, 24)
  expect verdict_on(["Bless you."]).reward() == (2, 16)
  expect verdict_on([]).reward() == (1, 8)
}

test "a new phrase costs a little, and one with a sore word costs more" {
  expect verdict_with(["Mind the gap."]).reward() == (4, 34)
  expect verdict_with(["Bless the RUM!"]).reactions[4].1 == :scandalized("rum")
  expect verdict_with(["Bless the RUM!"]).reward() == (3, 26)
  expect verdict_with(["Bless the drum."]).reactions[4].1 == :puzzled
  expect verdict_with(["rum", "more rum", "all the rum", "rum again"]).reward() == (1, 0)
}

test "a wish is granted once, and not by a scandal" {
  expect verdict_with(["Amen to that."]).reward() == (5, 50)
  expect verdict_with(["Amen to that.", "Amen again."]).reactions[5].1 == :puzzled
  expect verdict_with(["Rum, amen."]).reactions[4].1 == :scandalized("rum")
}

table Stem | typed: Str {
  sore     | "Rum"
  wished   | "amen"
  letter   | "d"
  accented | "café"
}

// What may stand between two stems, and whether an owner hears each of them by itself.
table Link     | typed: Str | is_break: Bool {
  space        | " "        | true
  hyphen       | "-"        | true
  true_hyphen  | "\u{2010}" | true
  no_break     | "\u{2011}" | true
  straight     | "'"        | true
  curly        | "’"        | true
  curly_open   | "‘"        | true
  curly_letter | "\u{2bc}"  | true
  acute        | "\u{b4}"   | true
  backtick     | "`"        | true
  nothing      | ""         | false
  soft_hyphen  | "\u{ad}"   | false
  stop         | "."        | false
  underscore   | "_"        | true
}

test "an owner hears whole words and whole parts, and nothing else" (pieces: [(Stem, Link)]) {
  var line = "so ", heard = List<List<Stem>>(), part = List<Stem>()
  for (stem, link) in pieces {
    line += stem.typed + link.typed
    part.push(stem)
    if link.is_break { heard.push(replace(edit part, [])) }
  }

  expected: Reaction = if heard.has([:sore]) {
    :scandalized("rum")
  } else if heard.has([:wished]) {
    :delighted
  } else {
    :puzzled
  }

  expect verdict_on(["{line}then"]).reactions[0].1 == expected
}

// The rest of these tests play the game.

test "a wish is granted by a word beside an apostrophe or a hyphen" {
  lesson = each("The rainbow's end", "The rainbow’s end", "Rainbow-coloured socks")
  Pickup { reaction, bill } = buttons_last_day().pickup_after("Button", lesson)
  expect reaction == "Miss Honeywell claps. That's just what was asked for!"
  expect bill == "4 stars. Miss Honeywell pays £30, tips £36 and would book again."
}

test "a sore word beside a hyphen offends, and outweighs a wish" {
  (lesson, sore_word) = each(("Self-hate", "hate"), ("Rainbow-gin", "gin"))
  Pickup { reaction, bill } = buttons_last_day().pickup_after("Button", lesson)
  expect reaction == "Miss Honeywell turns purple at the word \"{sore_word}\"."
  expect bill == "2 stars. Miss Honeywell pays £30, tips £12 and won't be back."
}

test "a longer word that only begins with the owner's is an ordinary stray" {
  lesson = each("Two rainbows", "Ginger")
  Pickup { reaction, bill } = buttons_last_day().pickup_after("Button", lesson)
  expect reaction == "Miss Honeywell gives you a long look."
  expect bill == "2 stars. Miss Honeywell pays £30, tips £20 and won't be back."
}

test "an owner names the sore word that comes earliest in the phrase" {
  var game = Game(seed: 1)
  (lesson, named) = each(("gin damn", "gin"), ("damn gin", "damn"), ("gin-damn", "gin"))
  expect game.type_line("teach button {lesson}").last()
    == "  Miss Honeywell would turn purple at \"{named}\"."
}

test "an owner who made no wish would count their fond word as a stray" {
  var game = Game(seed: 1)
  expect game.type_line("teach doom Whatever").last() == "  Kevin would count it as a stray."
}

test "a bird that's covered for two weeks sulks, and says nothing at pickup" {
  var game = Game(seed: 1, lines: ["cover lucky"])
  game.pass_days(13)
  row = game.type_line("house")[1]
  expect ["Lucky", "TONIGHT", "0/4", "covered SULKING"].all(cell => row.contains(cell))
  expect game.type_line("look lucky").count(line => line.starts_with("  #.........   2 shaky")) == 4

  scene = """
    --- Honest Sid comes for Lucky, who is sulking ---
        Lucky says nothing at all.
      Honest Sid waits in vain for "Put a tenner on the grey!"
      Honest Sid waits in vain for "Run, you damn donkey!"
      Honest Sid waits in vain for "You owe me money, sunshine."
      Honest Sid waits in vain for "Never tell the wife."
      1 star. Honest Sid pays £42, tips £8 and won't be back.
    """

  expect game.type_line("next").join("\n").contains(scene)
}
