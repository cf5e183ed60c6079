// Reads a line that the keeper typed, does what it says, and words the reply.
import unicode
import ./house { House }
import ./narration
import ./screens

pub data Reply { lines: List<Text>, is_last: Bool = false }

// Why a line was refused.
data Mistake { message: Text }

table Verb | operands: Str | purpose: Str {
  next     | ""            | "play the day"
  house    | ""            | "show the cages"
  help     | ""            | "show this list"
  quit     | ""            | "close the house and see the books"
}

pub fn respond(edit house: House, line: [u8]) -> Reply {
  obey(edit house, line) catch Mistake { message } { Reply { lines: [message] } }
}

fn obey(edit house: House, line: [u8]) -> Reply {
  text = line.utf8() else fail Mistake { message: "That line isn't UTF-8 text." }
  (word, rest) = first_word(text)
  if word.is_empty() { return Reply { lines: [] } }

  verb = Verb.from_name(word)
    else fail Mistake { message: "That isn't a command. \"help\" lists them." }
  if verb.operands.is_empty() and not rest.is_empty() { fail usage(verb) }
  match verb {
    :next => next_day(edit house)
    :house => Reply { lines: screens.board(house) }
    :help => Reply { lines: help() }
    :quit => Reply { lines: screens.closing(house), is_last: true }
  }
}

// Returns the first word in lower case, and the rest as it was typed.
fn first_word(text: Str) -> (Text, Str) {
  (word, rest) = unicode.split_prefix_where(unicode.trim(text), c => not c.is_space())
  (word.lower_ascii(), unicode.trim(rest))
}

fn Verb.form(self) -> Text { "{@name} {@operands}".trim() }

fn usage(verb: Verb) -> Mistake { Mistake { message: "Type it like this: {verb.form()}" } }

fn help() -> List<Text> {
  Verb.all.map(verb => "  {verb.form().pad_end(22)}{verb.purpose}")
}

fn next_day(edit house: House) -> Reply {
  story = narration.day(house.play_day())
  is_last = house.is_season_over()
  Reply {
    lines: story + if is_last { screens.closing(house) } else { screens.morning(house) },
    is_last,
  }
}
