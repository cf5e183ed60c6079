// Small helpers for the game's English.
import unicode
import unicode/wrapping

pub const line_width = 79

// Breaks a paragraph into lines of at most `width` columns.
pub fn fill(text: Str, width: Int) -> List<Text> {
  wrapping.at_spaces(text, F64(width), word => F64(unicode.display_width(word)))
}

// Breaks a paragraph into lines that fit the screen, each with the same indent.
pub fn wrap(text: Str, indent: Size = 0) -> List<Text> {
  fill(text, line_width - indent).map(row => " ".repeat(indent) + row)
}

// As in "a, b and c".
pub fn series(items: [Text], last_word: Str = "and") -> Text {
  if items.size <= 1 { return items.join("") }
  "{items[..items.size - 1].join(", ")} {last_word} {items[items.size - 1]}"
}

pub fn tenths(number: Size) -> Text { "{number / 10}.{number % 10}" }

expect series([]) == "" and series(["a"]) == "a" and series(["a", "b", "c"], "or") == "a, b or c"
expect wrap("squawk ".repeat(12), 2).map(row => row.size) == [78, 8]
expect tenths(37) == "3.7"
