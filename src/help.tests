import ./keeper { button_alone, doom_alone }

test "the rules fit the screen" {
  expect rules_screen().all(line => line.size <= prose.line_width)
}

test "the rules say which words an owner hears" {
  expect rules_screen().join(" ").contains("a whole part of one between hyphens or apostrophes")
}

test "the rules explain goodbyes" {
  text = rules_screen().join(" ")
  expect text.contains("calls out its catchphrase") and text.contains("only watches it go")
}

test "the help and the rules have three examples of coaxing, which do what they say" {
  var game = doom_alone()
  page = game.type_line(each("help", "rules"))
  expect page.all(line => line.size <= prose.line_width)

  var examples = 0
  for at, line in page {
    operands = line.cut_text(": coax ").1 else continue
    game = if operands.starts_with("button") { button_alone() } else { doom_alone() }
    expect game.type_line("coax {operands}")[2] == page[at + 1].replace("  turns", "It will turn")
    examples += 1
  }

  expect examples == 3
}
