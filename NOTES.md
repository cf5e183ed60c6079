# Notes

## Open questions
There are none.

## Rules that must always hold
1. Every word a bird says traces back to something it arrived knowing or could hear.
2. A spliced phrase joins its two sources at a word they share, and never at a bare mark.
3. Owners react only to what the bird actually says during pickup. They're offended or delighted
   only by a word, or a whole part of one, that it says then.
4. A bird hears nothing from under a cover or from another room, and copies only companions that it
   admires.
5. A phrase that gets no reaction fades until it's forgotten, and one that gets a reaction doesn't
   fade that night.
6. Every bird has a cage to itself, and goes home once, on the promised day, after a week or two.
7. An order that's refused changes nothing.
8. A review moves the reputation toward itself unless they're equal, and never past itself.
9. A coax takes away just the stray that was named, and gives just the result that was shown, joined
   at a word that both sources have.
10. A coax never adds to its pupil's count of strays, or weakens another phrase.
11. What the keeper is told of an owner is how they'd react at pickup to that phrase with no other
    stray.
12. At a pickup, each bird that's staying on, is uncovered, is in the departing bird's room and
    admires it gets just one goodbye line, and no other bird gets one.
13. Goodbyes change nothing else in the season.
14. Phrases print as typed. Two that differ only in capitals, in the kind of apostrophe or hyphen, or
    in the marks that surround or part their words are the same phrase.
15. The cage table never passes 79 columns, and leaves nothing out.

## Other rules
The game's `rules` and `help` commands give the rest.
- A game is one season of five weeks, scored by its takings. It can't be saved.
- Some owners ask for one new phrase with a given word in it. Every other new phrase counts against
  the tip.
- Phrases are compared by their words, without capitals, invisible characters, or the punctuation
  and symbols around each word.
- An emoji is a character that Unicode lists as one, so "❤" is a word, and "★" and "°" aren't.
  Everyday type that's also on that list, such as "#", "©", "‼" or "↔", is a word only in its emoji
  form, as in "‼️". A digit is an emoji only on a keycap.
- An emoji is a word only if there's no letter or digit between the same two spaces. Otherwise it's a
  mark, so "sea❤️" and "sea🦜,🐶" are just "sea", though "sea🦜, 🐶" is two words.
- An emoji that's also punctuation or a sign, such as "‼️" or "↔️", is dropped from either end of a
  word that has a picture. So "🦜‼️" is "🦜", though "🦜,‼️" is two words.
- A splice prints its first source's bare marks up to the shared word, and its second's after it.
- The full stop, comma, colon and slash that can stand inside a word are just `. , : /`, so "。" and
  "，" always part words. The digits around one may be in any script. An invisible character parts
  nothing, and a mark beside one is still by itself.
- A bird doesn't splice "sea-dog" or "sea's" with "sea".
- An offended owner names the sore word that comes earliest in the phrase, whatever its place on
  their own list. Offense outweighs a wish in the same phrase.
- A lesson may be of any length and in any script, but can't be blank or have control characters.
  Direction marks count as control characters. Braille counts as symbols, so a lesson that's all
  Braille is blank.
- A lesson is judged alone, so an owner "would love it" even if the bird already has a phrase for the
  wish.
- Each source of a splice adds at least one word besides the shared one.
- Orders take effect when the day is played, and can be changed until then. Cages, covers and toys
  stay as they are from day to day, and lessons don't.
- There are two lessons a day, at most one for a bird, and one of each toy. Covering a bird calls
  off its lesson.
- Roommates may copy a lesson, and birds in the kitchen the radio, whomever they admire.
- A pupil takes its lesson whatever toy it has. Otherwise a bird with the bell says nothing back,
  though it may still copy a new phrase, or cackle, bow, coo or sigh. A copy counts as a reaction
  for both birds.
- A coax is a lesson, and all the rules of lessons hold for it. It joins at the stray's earliest
  word, other than its first, that the new phrase has before its own last word, and at the first
  place where the new phrase has it. It's refused if there's no such word, or if the result is the
  same phrase as the stray.
- A coax's result that the owner would love or know from home earns a peanut, and gains strength as
  if it were taught. Any other gets no reaction. It keeps its strength if the bird knows it, and
  otherwise starts at 20, or at the stray's strength if that's less.
- Lessons are given one after another, so a result that the pupil has just copied from a roommate's
  lesson is one that it knows. A result that it knows keeps its spelling and its history.
- A coaxed stray is lost on the spot, and isn't listed under "Overnight". If the bird picks it up
  again, even that day, it's a new phrase with a new strength.
- A coax with several faults is refused for the first of these: its form, the bird, the number, the
  phrase, the join, a cover and the day's lessons. NUMBER is in the digits 0 to 9, of any length,
  and a refusal repeats it as typed.
- `look` numbers the strays from 1, strongest first, and then in the order learned. A coax's new
  result is learned on the day of the coax. Each stray is judged alone, so several may be marked
  "(wished for)", though a wish is granted only once.
- `trace` lists the strays in the order learned, without numbers.
- A day under a cover costs the same mood wherever it's spent, even after a move or in the attic.
- Of the birds that one is partway to admiring, `look` says that it's "Warming to" those that are
  now in its room, with neither covered. It's "Cooling on" the rest, which are given without counts.
- In the cage table, a list of admired birds that doesn't fit goes on under "Admires", with as many
  whole names on each line as fit.
- A bird's name may be shortened to any start that fits only one bird in the house.
- An arrival gets the first free cage. Pickup is in the evening, after the day's chatter, and a
  covered bird recites like any other.
- Goodbyes follow the line with the stars and the tip, in order of cage. They go by the rooms,
  covers, toys, moods and admiration as they stand just before `next`. The departing bird's own
  cover makes no difference, and nor do the mirror and the puzzle.
- An admirer calls the departing bird's first phrase from home, as `look` spells it, even if either
  has forgotten it. It only watches if it's sulking, has the bell, or lacks a word of that phrase. It
  has a word that it arrived knowing, or heard from any bird, lesson or the radio during this stay,
  up to the end of that day's chatter. No bird hears a recital or a goodbye.
- The fee is £3 a day, whatever the recital. A recital starts at 100 points, loses 20 for a missing
  phrase, 15 for a stray and 35 for a stray with a sore word, and gains 25 for a granted wish. The
  tip is £40 for each 100 points, rounded down.
- Two to five stars take 30, 55, 80 and 100 points. Each review moves the reputation a third of the
  way toward it, to the nearest tenth, but by at least a tenth unless they're equal. An owner who
  gives one or two stars never books again.
- A bird that comes back arrives with its original vocabulary.
- The season ends when the last booked bird goes home, on day 35 at the latest. Quitting, or the end
  of the input, closes the books without the birds that are still boarding.
