# Reviews
The bugs in the two reviews of 2027-01-07 are fixed, and their questions are settled. NOTES.md and
README.md have the answers.

## 2027-01-07, at 6375b06
One small bug, in where words end. None was found in the play of the game.

### Bug: some emoji and dashes don't part words, so an owner misses their word
- **Input.** With seed 1, type `next` nine times, `teach button Rainbow‼️Yay` and `next`. The mark is
  the emoji U+203C U+FE0F.
- **Right answer.** Miss Honeywell claps, gives 4 stars, tips £36 and would book again, as she does
  for `Rainbow!!Yay` and `Rainbow❤️Yay`. NOTES.md says that an emoji or a dash parts words even
  without a space, and gives "‼️" as an emoji.
- **What happened.** She takes it for an ordinary stray, gives 2 stars, tips £20 and won't be back.
- **Also seen.** On day 1, `teach button gin‼️now` doesn't offend her. And `teach doom I hate‼️this
  house` counts as a stray, though Kevin knows `I hate❤️this house` from home. Words aren't parted
  by ⁉️ ↔️ ⤴️ ⤵️ ◻️ ◼️ ◽ ◾ 〰️ 〽️ ℹ️ or #️⃣ either, or by the dashes "‒" (U+2012) and "⸺" (U+2E3A).

### For the owner to decide
1. **Should an admirer call a catchphrase that it has just heard recited?** This is the open question
   in NOTES.md. With seed 10 and `next` 14 times, Button recites "We do not bite our friends." Basil
   is in her room, admires her, is chirpy and has no toy, but only "watches Button go". The ticket
   has him call, and the screen doesn't say why he didn't. In the seasons below, 1,762 of 9,201
   goodbyes (19%) were watches for want of a word, and in 1,159 of those the catchphrase had just
   been recited.
2. **Should other marks part words, or be dropped beside a hyphen?** No rule plainly says so, but a
   player may expect it. With seed 1:
   - In the bug's steps, `"Rainbow"-coloured socks` and `Rainbow(s)` each earn 2 stars, where
     `Rainbow-coloured socks` earns 4. The lesson does warn that it would count as a stray.
   - `Gin&tonic` doesn't offend Miss Honeywell. She doesn't hear her wish in `Rainbow.Yay`, or in
     `Rainbow،yay` with an Arabic comma.
   - README.md says that Chinese is parted at punctuation, but its quotation marks don't part it.
     After `teach button 我爱「大海」啊` and `next`, `coax button 1 大海，真美` has no word to join at.
   - A comma doesn't part two emoji. After `teach button Go 🦜,🐶 go` and `next`, `coax button 1 🐶
     now` has no word to join at.
3. **Should a lesson warn that the bird already has a phrase for the wish?** With seed 1, teach Button
   "Rainbow" on day 9 and "Rainbow socks" on day 10. Both times, Miss Honeywell "would love it", but
   at pickup the second costs 15 points. NOTES.md and `rules` allow this.

### What was tried
- 1,500 seasons, most with random orders, against a separate model of the rules. It checked every
  strength, mood, admiration, splice, coax, recital, bill, goodbye and reputation, with `house`,
  `look` and `trace` each morning. All agreed.
- 300 seasons against the build from before goodbyes. They differ only by the goodbye lines.
- README.md's coaxing examples, about 90 odd lessons, 150 seasons of random Unicode, malformed
  orders, extreme seeds, unreadable input, and the game piped into itself. Nothing panicked.
- Lessons of 200,000 words, or a million letters, took about 2 s a season at most. Two new
  20,000-word lessons every day, with every bird traced, took 14 s.
- Three slips in a scratch copy left every claim proved: a wish for just the owners who made none,
  a coax's peanut given twice, and a bird matched with another's booking. README.md now says that
  those parts are only tested.

## 2027-01-07, a second review, at 96cfd11
Two small bugs, both in which spellings are the same word. None was found in the play of the game.
The code is as it was for the review above, and that review's bug is still there.

Every case uses seed 1. In both bugs, first type `next` eight times, `move button attic` and
`toy button bell`.

### Bug 1: a Turkish capital makes a different word
- **Input.** `teach button İyi geceler`, `next`, `teach button iyi geceler`, `next`. The capital is
  U+0130.
- **Right answer.** That's one stray, so Miss Honeywell gives 4 stars and tips £34, as she does for
  `Évi geceler` and `évi geceler`. NOTES.md says that phrases are compared without capitals, and
  "İ" is the capital of "i" alone.
- **What happened.** Button recites both spellings, and each counts as a stray. She gives 3 stars
  and tips £28.
- **Also seen.** On day 1, after `teach button Sana iyi günler` and `next`, `coax button 1 İyi
  akşamlar` has no word to join at, though `coax button 1 iyi akşamlar` is accepted. "Işık" and
  "ışık" differ too, which is less clearly wrong, since "I" is also the capital of English "i".

### Bug 2: symbols such as "★" and "♪" count as part of an emoji that they touch
- **Input.** `teach button ★🦜★`, `next`, `teach button 🦜`, `next`.
- **Right answer.** That's one stray, for 4 stars and £34, as with `*🦜*` and `🦜`, or `★hi★` and
  `hi`. NOTES.md says that "★" isn't an emoji, and that phrases are compared without the symbols
  around each word.
- **What happened.** Button recites two strays, for 3 stars and £28.
- **Also seen.** On day 1, after `teach button Go ★🦜★ go` and `next`, `coax button 1 🦜 now` has no
  word to join at. `Go ♪🦜♪ go` doesn't join with it either.

### For the owner to decide
1. **Should birds take every apostrophe for the same one, as owners do?** Owners hear "rainbow" in
   `Rainbow‘s`, with U+2018, but to birds only `'` and `’` are alike. After `next` six times,
   `teach polly Who‘s a pretty girl, then?` and `next`, Polly recites that phrase twice, and one
   counts as a stray. Granny Moss gives 1 star and won't be back, where either other apostrophe
   earns 3. The lesson does warn of a stray, but the two look almost the same. `Whoʼs` (U+02BC) is
   a stray too, and "sea-dog" doesn't join with itself spelled with U+2010 or U+2011.
2. **Should a symbol that isn't an emoji part words?** "°", "★" and "©" do, though NOTES.md doesn't
   list them. After `teach button It is 20°C today` and `next`, `coax button 1 Vitamin C helps`
   makes "It is 20°C helps". And `gin★now` offends Miss Honeywell.
3. **Should "any script" cover these?** Hebrew with an invisible right-to-left mark (U+200F), which
   pasted text often has, gets "No parrot can pronounce a control character." Braille, such as
   `⠓⠑⠇⠇⠕`, gets "A phrase needs at least one word."
4. **Should `trace` list strays in the order of `look`?** It lists them as learned, without numbers.
   After `next` five times, the first in `trace doom` is "I am sorry for your loss.", which `coax`
   knows as number 3.

### What was tried
- 400 seasons with 81,540 random orders, many of them changed or undone. Each reply, refusal and
  table agreed with a separate model of cages, covers, toys and lesson limits. A twin game that got
  only each morning's net orders, in another order and with no looks, printed the same days.
- 400 seasons with a careful keeper, since random play hardly ever fills the house or brings a bird
  back. They had 1,425 mornings with eight birds, and 1,273 return stays. Each return started afresh,
  no owner who was put off came back, and the closing books matched the bills.
- A terminal and a live pipe, with CR LF, a byte-order mark, a character split between two writes,
  no last newline, Ctrl-D, an arrow key, and a stop and resume. All were handled, and a full disk
  gives an error. The terminal itself cuts a line at about 4 KB, so a longer lesson needs a pipe.
- Fifteen kinds of lesson with 50,000 bare marks, emoji, flags, accents, joiners or repeats of one
  word. The slowest season took 1.2 s. About 40 short odd lessons and coaxes gave the cases above.
