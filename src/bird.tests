import random
import ./phrase { known }

fn sound(room: Room, voice: Voice) -> Sound {
  Sound { room, voice, saying: Saying { phrase: known("Shiver my timbers!") } }
}

// Whether the bird knows the phrase after it has been said a hundred times.
fn picks_up(take bird: Bird, heard: Sound) -> Bool {
  var rng = random.new(0)
  for _ in 0..100 { _ = bird.hear(heard, 1, edit rng) }
  bird.mind.knows(heard.saying.phrase)
}

test "a bird copies a companion that it admires, a lesson or the radio, and nobody else" {
  polly = Bird(:polly, 4, 1)
  expect polly.admires(:captain) and not polly.admires(:deacon)
  expect picks_up(polly, sound(:kitchen, each(:bird(:captain), :lesson(:deacon), :radio)))
  expect not picks_up(polly, sound(:kitchen, :bird(:deacon)))
}

test "a wall, a cover or the puzzle keeps a bird from copying" {
  polly = Bird(:polly, 4, 1)
  voice: Voice = each(:bird(:captain), :lesson(:deacon), :radio)
  expect not picks_up(polly, sound(each(:parlor, :attic), voice))
  expect not picks_up(Bird { ..polly, is_covered: true }, sound(:kitchen, voice))
  expect not picks_up(Bird { ..polly, toy: :puzzle }, sound(:kitchen, voice))
}

test "one lesson makes a phrase firm, whatever toy the pupil has" {
  var polly = Bird(:polly, 1, 1), rng = random.new(0)
  polly.toy = each(Toy.all)
  expect polly.hear(sound(:parlor, :lesson(:polly)), 1, edit rng) == :copies
  expect polly.mind.memories[4].strength >= mind.firm
}

test "admiration grows with days together, and wears off with days apart" {
  var polly = Bird(:polly, 1, 1)
  for _ in 0..2 { _ = polly.sleep([:deacon]) }
  expect not polly.admires(:deacon)
  for _ in 0..5 { _ = polly.sleep([:deacon]) }
  expect polly.admires(:deacon)
  _ = polly.sleep([])
  expect not polly.admires(:deacon) and polly.admires(:captain)
}

test "no bird admires itself" {
  guest = each(Guest.all)
  expect not Bird(guest, 1, 1).admires(guest)
}

fn mood_after_a_day(take bird: Bird, company: [Guest]) -> Int {
  _ = bird.sleep(company)
  bird.mood
}

test "company and toys cheer a bird, and solitude, covers, drafts and moves upset it" {
  polly = Bird(:polly, 1, 1)
  expect mood_after_a_day(polly, [:deacon]) == 8
  expect mood_after_a_day(Bird { ..polly, toy: :bell }, [:deacon]) == 9
  expect mood_after_a_day(polly, []) == 5
  expect mood_after_a_day(Bird { ..polly, toy: :mirror }, []) == 8
  expect mood_after_a_day(Bird { ..polly, is_covered: true, toy: :mirror }, []) == 5
  expect mood_after_a_day(Bird { ..polly, cage: 7 }, [:deacon]) == 7
  expect mood_after_a_day(Bird { ..polly, slept_in: :kitchen }, [:deacon]) == 6
}

test "a covered day costs the same mood wherever it's spent" {
  polly = Bird { ..Bird(:polly, 1, 1), is_covered: true, slept_in: :parlor }
  expect mood_after_a_day(Bird { ..polly, cage: each(1, 4, 7) }, []) == 5
}

test "a bird with the bell may copy" {
  expect picks_up(Bird { ..Bird(:polly, 4, 1), toy: :bell }, sound(:kitchen, :bird(:captain)))
}
