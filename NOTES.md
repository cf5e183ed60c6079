# Notes

## Open questions
There are none.

## Rules that must always hold
1. Every word a bird says traces back to something it arrived knowing or could hear.
2. A spliced phrase joins its two sources at a word they share, and never at a bare mark.
3. Owners react only to what the bird actually says during pickup. They're offended or delighted
   only by a word, or a whole part of one, that it says then.
4. A bird hears nothing from under a cover or from another room, and copies only companions that it
   admires.
5. A phrase that gets no reaction fades until it's forgotten, and one that gets a reaction doesn't
   fade that night.
6. Every bird has a cage to itself, and goes home once, on the promised day, after a week or two.
7. An order that's refused changes nothing.
8. A review moves the reputation toward itself unless they're equal, and never past itself.
9. A coax takes away just the stray that was named, and gives just the result that was shown, joined
   at a word that both sources have.
10. A coax never adds to its pupil's count of strays, or weakens another phrase.
11. What the keeper is told of an owner, in a look or with a lesson, is how they'd react at pickup
    to that phrase with no other stray. So several may be "(wished for)" at once.
12. At a pickup, each bird that's staying on, is uncovered, is in the departing bird's room and
    admires it gets just one goodbye line, and no other bird gets one.
13. Goodbyes change nothing else in the season.
14. Phrases print as typed. Two that differ only in capitals, in the kind of apostrophe or hyphen, or
    in the marks that surround or part their words are the same phrase.
15. The cage table never passes 79 columns, and leaves nothing out.

## Other rules
These are the rules that neither SPEC.md nor README.md gives. The game's `rules` and `help` commands
give the rest.

### The house
- A bird's name may be shortened to any start that fits only one bird in the house.
- An arrival gets the first free cage, and has just its own vocabulary, even on a second stay.
- A day under a cover costs the same mood wherever it's spent, even after a move or in the attic.
- An evening brings a booking if the reputation allows another, an owner is waiting and a week's
  stay fits in the season. An owner who gives one or two stars never books again.
- The season ends when the last booked bird goes home, on day 35 at the latest. Quitting, or the end
  of the input, closes the books without the birds that are still boarding.

### Birds
- A bird admires those whose manner is to its taste, and those with whom it has built up three days.
  Each day that both spend uncovered in one room adds a day, up to three, and any other takes one
  away, down to zero.
- A speaker gets a reaction from the mirror or any companion's response. A listener gets one by
  copying or saying back a companion's phrase, or its own lesson.
- Roommates may copy a lesson, and birds in the kitchen the radio, whomever they admire. Outside its
  own lesson, a bird with the bell says nothing back, though it may copy a new phrase, or cackle,
  bow, coo or sigh.
- Each source of a splice adds at least one word besides the shared one. It's printed with its first
  source's capitals and bare marks up to that word, and its second's after it.

### Lessons and coaxes
- A lesson may be of any length and in any script, but can't have control characters, which include
  direction marks. Braille counts as symbols, so a lesson that's all Braille is refused as blank.
- A coax is a lesson, and a bird has at most one lesson a day. It takes it whatever toy it has, but
  covering it calls the lesson off. A coax joins at the stray's earliest word, other than its first,
  that the new phrase has before its own last word, and at the first place where that has it.
- A coax is refused for the first of these faults: its form, the bird, the number, the phrase, no
  word to join at or no change to the stray, a cover and the day's lessons. NUMBER is in the digits
  0 to 9, of any length, and a refusal repeats it as typed.
- A coax's result that the owner would love or know from home earns a peanut, and gains strength as
  if it were taught. Any other gets no reaction. It keeps its strength if the bird knows it, and
  otherwise starts at 20, or at the stray's strength if that's less. A result that the bird knows,
  even from a roommate's lesson just before, keeps its spelling and its history.
- A coaxed stray is lost on the spot, and isn't listed under "Overnight". If the bird picks it up
  again, even that day, it's a new phrase.

### Pickups
- Pickup is in the evening, after the day's chatter, and a covered bird recites like any other. No
  bird hears a recital or a goodbye.
- The fee is £3 a day, whatever the recital. A recital starts at 100 points, loses 20 for a missing
  phrase, 15 for a stray and 35 for a stray with a sore word, and gains 25 for a granted wish. The
  tip is £40 for each 100 points, rounded down.
- Two to five stars take 30, 55, 80 and 100 points. Each review moves the reputation a third of the
  way toward it, to the nearest tenth, but by at least a tenth unless they're equal.
- A wish is granted only once, and offense outweighs it in the same phrase. An offended owner names
  the sore word that comes earliest in the phrase, whatever its place on their own list.
- Goodbyes follow the bill, in order of cage, and go by the birds as they stood just before `next`.
  An admirer calls the catchphrase as `look` spells it, even if either bird has forgotten it. It
  only watches if it's sulking, has the bell, or needs a word that it neither brought nor heard
  during this stay, up to the end of that day's chatter.

### Screens
- `look` numbers the strays from 1, strongest first and then in the order learned, and labels each
  that "(offends)" or is "(wished for)". `trace` lists them as learned, without numbers. A coax's
  new result is learned on the day of the coax.
- Of the birds that one is partway to admiring, `look` says that it's "Warming to" those that are
  now in its room, with neither covered. It's "Cooling on" the rest, which are given without counts.
- In the cage table, a list of admired birds that doesn't fit goes on under "Admires", with as many
  whole names on each line as fit.

### Words
- The apostrophes are U+0027, U+2019, U+2018, U+02BC, the acute accent U+00B4 and the backtick
  U+0060, wherever they stand. The hyphens are "-", U+2010 and U+2011.
- The full stop, comma, colon and slash that can stand inside a word are just `. , : /`, so "。" and
  "，" always part words. The digits around one may be in any script. An invisible character is no
  part of a word and parts nothing, and a mark beside one is still by itself.
- An emoji is a character that Unicode lists as one, so "❤" is a word, and "★" and "°" aren't.
  Everyday type that's also on that list, such as "#", "©", "‼" or "↔", is a word only in its emoji
  form, as in "‼️". A digit is an emoji only on a keycap.
- An emoji is a word only if there's no letter or digit between the same two spaces. Otherwise it's
  a mark, so "sea❤️" and "sea🦜,🐶" are just "sea", though "sea🦜, 🐶" is two words. Likewise, one
  that's also punctuation or a sign, such as "‼️" or "↔️", is dropped from either end of a word that
  has a picture. So "🦜‼️" is "🦜", though "🦜,‼️" is two words.
