// The pages that explain the game: its welcome, the list of commands and the rules.
import ./bird { days_to_admire }
import ./fittings { Room, Toy }
import ./mind
import ./prose { wrap }
import ./verbs { Verb }

const introduction = """
  Owners leave their parrots with you for a week or two, and expect the same vocabulary back.
  But birds copy the roommates they admire, splice together sayings that share a word, and forget
  whatever gets no reaction. You have five weeks to make your name. Type "rules" to learn how.
  """

pub fn welcome(seed: Int) -> List<Text> {
  title: List<Text> = ["THE PARROT BOARDING HOUSE (seed {seed})", ""]
  title + wrap(introduction.replace("\n", " "))
}

pub fn help_screen() -> List<Text> {
  Verb.all.map(verb => "  {verb.form().pad_end(25)}{verb.purpose}") + coax_examples()
}

pub fn rules_screen() -> List<Text> {
  paragraphs: List<Text> = [
    """
      A bird hears all that's said in its room, lessons included. It copies the roommates that it
      admires, which the house's table marks with "!". Some it admires on sight, and the rest after
      {days_to_admire} days together, though that wears off while they're apart.
      """,
    """
      A phrase grows stronger when it gets a reaction, and fades on any day when it doesn't. A stray,
      marked "*" in the chatter, is one that the bird didn't bring from home.
      """,
    """
      At pickup, a bird says each firm phrase ({mind.firm} or more), and a shaky one only by chance.
      The owner holds strays and missing phrases against you, and a word that they can't abide most
      of all. Their stars make your reputation, which brings the bookings.
      """,
    """
      After a pickup, each uncovered roommate that admires the bird and is staying on calls out its
      catchphrase, the first of its phrases from home. One that's sulking, has the bell or hadn't heard
      all the words before the pickup only watches it go. Goodbyes change nothing.
      """,
    """
      An owner hears a word that they wish for or can't abide only if it's a whole word, or a whole
      part of one between hyphens or apostrophes. So "rainbow's" and "rainbow-coloured" count as
      "rainbow", but "rainbows" doesn't, and "ginger" isn't "gin".
      """,
    """
      Company and toys cheer a bird. Solitude, covers and changing rooms upset it. A sulking bird
      talks less, and holds back about half of its recital.
      """,
    """
      A coax is a lesson that offers a stray a new ending. The two join at the stray's earliest word,
      other than its first, that your phrase has before its own last word. The bird loses the stray
      and learns the result, while its roommates hear only what you say.
      """,
    """
      If the owner would love the result or know it from home, the bird earns a peanut, as in any
      lesson. Otherwise it gets no reaction, and a new result starts at {mind.splice_strength}, or at
      the stray's strength if that's less. What you're told of an owner, in a look or with a lesson,
      is how they'd take that phrase if the bird recited no other stray.
      """,
  ]

  paragraphs.flat_map(paragraph => wrap(paragraph.replace("\n", " ")) + [""])
    + Room.all.map(room => "  {room.name.pad_end(9)}{room.note}")
    + Toy.all.map(toy => "  {toy.name.pad_end(9)}{toy.effect}")
    + coax_examples()
}

// Both the help and the rules end with this.
fn coax_examples() -> List<Text> {
  text = """

    To coax a stray, give its number from "look", and a phrase that shares a word.
      Mend a spliced phrase from home: coax doom 2 so unfair.
        turns "Life is so peaceful in a tie." into "Life is so unfair."
      Make a wish come true: coax button 1 you little rainbow!
        turns "Run, you damn donkey!" into "Run, you little rainbow!"
      Muddle a strong stray, so that it fades: coax doom 1 so very tired
        turns "He looks so peaceful in a tie." into "He looks so very tired"
    """

  text.lines().map(line => copy line)
}
