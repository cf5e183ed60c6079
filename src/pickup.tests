import ./phrase { known }

fn verdict_on(lines: [Str]) -> Verdict {
  expected = Expectations {
    vocabulary: ["Bless you.", "Let us pray.", "All rise.", "Good evening."].map(own => known(own)),
    sore_words: ["rum"],
    wish: "amen",
  }

  judge(expected, lines.map(line => known(line)))
}

// The verdict on the whole vocabulary, followed by these lines.
fn verdict_with(extra: [Str]) -> Verdict {
  verdict_on(["good evening", "ALL RISE!", "Let us pray.", "Bless you."] + extra)
}

fn Verdict.reward(self) -> (Int, Int) { (@stars, @tip) }

test "the same vocabulary, in any order, earns five stars and the full tip" {
  expect verdict_with([]).reward() == (5, 40)
}

test "each missing phrase costs a star, and silence gets one star" {
  verdict = verdict_on(["Bless you.", "All rise.", "Good evening."])
  expect verdict.missed == [known("Let us pray.")] and verdict.reward() == (4, 32)
  expect verdict_on(["Bless you.", "All rise."]).reward() == (3, 24)
  expect verdict_on(["Bless you."]).reward() == (2, 16)
  expect verdict_on([]).reward() == (1, 8)
}

test "a new phrase costs a little, and one with a sore word costs more" {
  expect verdict_with(["Mind the gap."]).reward() == (4, 34)
  expect verdict_with(["Bless the RUM!"]).reactions[4].1 == :scandalized("rum")
  expect verdict_with(["Bless the RUM!"]).reward() == (3, 26)
  expect verdict_with(["Bless the drum."]).reactions[4].1 == :puzzled
  expect verdict_with(["rum", "more rum", "all the rum", "rum again"]).reward() == (1, 0)
}

test "a wish is granted once, and not by a scandal" {
  expect verdict_with(["Amen to that."]).reward() == (5, 50)
  expect verdict_with(["Amen to that.", "Amen again."]).reactions[5].1 == :puzzled
  expect verdict_with(["Rum, amen."]).reactions[4].1 == :scandalized("rum")
}
