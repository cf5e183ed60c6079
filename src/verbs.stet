// The commands that the keeper can type.

pub table Verb | operands: Str        | purpose: Str {
  next         | ""                   | "play the day"
  move         | "BIRD CAGE|ROOM"     | "change cages, trading with any bird that's there"
  cover        | "BIRD"               | "it says and hears nothing until it's uncovered"
  uncover      | "BIRD"               | "take the cover off"
  toy          | "BIRD TOY|none"      | "give it the mirror, the bell or the puzzle"
  teach        | "BIRD PHRASE"        | "give it a lesson today in any phrase you like"
  drill        | "BIRD"               | "give it a lesson in its weakest phrase from home"
  coax         | "BIRD NUMBER PHRASE" | "give it a lesson in a new ending for a stray"
  cancel       | "BIRD"               | "call off its lesson"
  look         | "BIRD"               | "show what it knows, how well, and whom it admires"
  trace        | "BIRD"               | "show where its stray phrases came from"
  house        | ""                   | "show the cages"
  diary        | ""                   | "show the bookings"
  rules        | ""                   | "explain parrots"
  help         | ""                   | "show this list"
  quit         | ""                   | "close the house and see the books"
}

pub fn Verb.form(self) -> Text { "{@name} {@operands}".trim() }
