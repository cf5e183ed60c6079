# Notes

## Open questions
- The spec has no ending. A game is one season of five weeks, scored by its takings.
- The spec doesn't ask for saved games, so there are none.
- Owners "expect the same vocabulary back", yet the player may teach any phrase. So some owners ask
  for one new phrase with a given word in it. Every other new phrase counts against the tip.

## Rules that must always hold
1. Every word a bird says traces back to something it arrived knowing or could hear.
2. A spliced phrase joins its two sources at a word they share.
3. Owners react only to what the bird actually says during pickup.
4. A bird hears nothing from under a cover or from another room, and copies only companions that it
   admires.
5. A phrase that gets no reaction fades until it's forgotten, and one that gets a reaction doesn't
   fade that night.
6. Every bird has a cage to itself, and goes home once, on the promised day, after a week or two.
7. An order that's refused changes nothing.
