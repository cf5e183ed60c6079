// The commands that the keeper can type.

// A bird or a number is one word, and any other operand is the rest of the line.
pub table Operand | label: Str {
  bird            | "BIRD"
  number          | "NUMBER"
  place           | "CAGE|ROOM"
  toy             | "TOY|none"
  phrase          | "PHRASE"
}

pub table Verb | operands: [Operand]       | purpose: Str {
  next         | []                        | "play the day"
  move         | [:bird, :place]           | "change cages, trading with any bird that's there"
  cover        | [:bird]                   | "it says and hears nothing until it's uncovered"
  uncover      | [:bird]                   | "take the cover off"
  toy          | [:bird, :toy]             | "give it the mirror, the bell or the puzzle"
  teach        | [:bird, :phrase]          | "give it a lesson today in any phrase you like"
  drill        | [:bird]                   | "give it a lesson in its weakest phrase from home"
  coax         | [:bird, :number, :phrase] | "give it a lesson in a new ending for a stray"
  cancel       | [:bird]                   | "call off its lesson"
  look         | [:bird]                   | "show what it knows, how well, and whom it admires"
  trace        | [:bird]                   | "show where its stray phrases came from"
  house        | []                        | "show the cages"
  diary        | []                        | "show the bookings"
  rules        | []                        | "explain parrots"
  help         | []                        | "show this list"
  quit         | []                        | "close the house and see the books"
}

// As in "teach BIRD PHRASE".
pub fn Verb.form(self) -> Text {
  var form = copy @name
  for operand in @operands { form += " {operand.label}" }
  form
}
