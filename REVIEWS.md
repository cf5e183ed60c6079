# Reviews

## 2027-01-07, at 6375b06
One small bug, in where words end. None was found in the play of the game.

### Bug: some emoji and dashes don't part words, so an owner misses their word
- **Input.** With seed 1, type `next` nine times, `teach button Rainbow‼️Yay` and `next`. The mark is
  the emoji U+203C U+FE0F.
- **Right answer.** Miss Honeywell claps, gives 4 stars, tips £36 and would book again, as she does
  for `Rainbow!!Yay` and `Rainbow❤️Yay`. NOTES.md says that an emoji or a dash parts words even
  without a space, and gives "‼️" as an emoji.
- **What happened.** She takes it for an ordinary stray, gives 2 stars, tips £20 and won't be back.
- **Also seen.** On day 1, `teach button gin‼️now` doesn't offend her. And `teach doom I hate‼️this
  house` counts as a stray, though Kevin knows `I hate❤️this house` from home. Words aren't parted
  by ⁉️ ↔️ ⤴️ ⤵️ ◻️ ◼️ ◽ ◾ 〰️ 〽️ ℹ️ or #️⃣ either, or by the dashes "‒" (U+2012) and "⸺" (U+2E3A).

### For the owner to decide
1. **Should an admirer call a catchphrase that it has just heard recited?** This is the open question
   in NOTES.md. With seed 10 and `next` 14 times, Button recites "We do not bite our friends." Basil
   is in her room, admires her, is chirpy and has no toy, but only "watches Button go". The ticket
   has him call, and the screen doesn't say why he didn't. In the seasons below, 1,762 of 9,201
   goodbyes (19%) were watches for want of a word, and in 1,159 of those the catchphrase had just
   been recited.
2. **Should other marks part words, or be dropped beside a hyphen?** No rule plainly says so, but a
   player may expect it. With seed 1:
   - In the bug's steps, `"Rainbow"-coloured socks` and `Rainbow(s)` each earn 2 stars, where
     `Rainbow-coloured socks` earns 4. The lesson does warn that it would count as a stray.
   - `Gin&tonic` doesn't offend Miss Honeywell. She doesn't hear her wish in `Rainbow.Yay`, or in
     `Rainbow،yay` with an Arabic comma.
   - README.md says that Chinese is parted at punctuation, but its quotation marks don't part it.
     After `teach button 我爱「大海」啊` and `next`, `coax button 1 大海，真美` has no word to join at.
   - A comma doesn't part two emoji. After `teach button Go 🦜,🐶 go` and `next`, `coax button 1 🐶
     now` has no word to join at.
3. **Should a lesson warn that the bird already has a phrase for the wish?** With seed 1, teach Button
   "Rainbow" on day 9 and "Rainbow socks" on day 10. Both times, Miss Honeywell "would love it", but
   at pickup the second costs 15 points. NOTES.md and `rules` allow this.

### What was tried
- 1,500 seasons, most with random orders, against a separate model of the rules. It checked every
  strength, mood, admiration, splice, coax, recital, bill, goodbye and reputation, with `house`,
  `look` and `trace` each morning. All agreed.
- 300 seasons against the build from before goodbyes. They differ only by the goodbye lines.
- README.md's coaxing examples, about 90 odd lessons, 150 seasons of random Unicode, malformed
  orders, extreme seeds, unreadable input, and the game piped into itself. Nothing panicked.
- Lessons of 200,000 words, or a million letters, took about 2 s a season at most. Two new
  20,000-word lessons every day, with every bird traced, took 14 s.
- Three slips in a scratch copy left every claim proved: a wish for just the owners who made none,
  a coax's peanut given twice, and a bird matched with another's booking. README.md now says that
  those parts are only tested.
