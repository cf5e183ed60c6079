import ./phrase { known }

fn coax(stray: Str, said: Str) -> Coax {
  expected = Expectations { vocabulary: [known("Let us pray.")], sore_words: ["rum"], wish: "amen" }
  Coax(known(stray), known(said), expected)
}

fn turned(stray: Str, said: Str) -> Text { coax(stray, said).turned.quoted() }

test "a coax joins at the stray's earliest word that will do, and where the ending first has it" {
  expect turned("Run, you damn donkey!", "you little rainbow!") == `"Run, you little rainbow!"`
  expect turned("He looks so peaceful in a tie.", "a tie so pretty, so new")
    == `"He looks so pretty, so new"`
  expect turned("Mind the gap.", "gap years") == `"Mind the gap years"`
  expect turned("Go, go away", "go home") == `"Go, go home"`
}

test "a coax doesn't join at the stray's first word, the ending's last, a mark or a word's part" {
  (stray, said) = each(
    ("He looks so peaceful", "He sings"),
    ("He looks so peaceful", "quite so"),
    ("Rum", "rum punch"),
    ("Tea & cake", "& ruin"),
    ("An old sea-dog barks", "sea view"),
  )

  expect coax(stray, said) fails :no_joint
}

test "a coax has to change the stray's words" {
  expect coax("Life is so peaceful.", each("SO peaceful!", "It is - so peaceful")) fails :no_change
}

test "a coax earns a peanut just if the owner would love the result or know it from home" {
  expect coax("Let us drink rum", "us pray").earns_peanut
  expect coax("Let us drink rum", "us say amen").earns_peanut
  expect coax("Amen to rum", "Rum, to that").earns_peanut
  expect not coax("Let us drink rum", "Amen, us sing").earns_peanut
  expect not coax("Rum for us all", "us say amen").earns_peanut
}

type Letter = a | b | c
type Letters = List<Letter> where it.size > 0

fn spelled(letters: [Letter]) -> Text { letters.map(letter => copy letter.name).join(" ") }

// The result by the ticket's words, found by trying every pair of places in order.
fn joined_slowly(stray: [Letter], said: [Letter]) -> List<Letter>? {
  for leave in 1..stray.size {
    for enter in 0..said.size - 1 {
      if stray[leave] == said[enter] { return stray[..leave] + said[enter..] }
    }
  }

  none
}

test "a coax matches a slow search" (stray: Letters, said: Letters) {
  match joined_slowly(stray, said) {
    none => expect coax(spelled(stray), spelled(said)) fails :no_joint
    some(same) if same == stray => expect coax(spelled(stray), spelled(said)) fails :no_change
    some(other) => expect turned(spelled(stray), spelled(said)) == "\"{spelled(other)}\""
  }
}
