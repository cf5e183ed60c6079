import random

fn uses_word(guest: Guest, word: Str) -> Bool {
  guest.vocabulary().any(saying => saying.words.has(word))
}

test "a sore word is one that the bird doesn't bring, but could catch from another" {
  guest = each(Guest.all)
  for word in guest.owner().sore_words {
    expect not uses_word(guest, word) and Guest.all.any(other => uses_word(other, word))
  }
}

test "an owner's fond word can only come from a lesson" {
  word = each(Guest.all).owner().fond_word
  expect not Guest.all.any(guest => uses_word(guest, word))
}

test "no saying belongs to two birds" {
  all = Guest.all.flat_map(guest => guest.vocabulary().map(saying => saying.words))
  expect Set.of(all).size == all.size
}

fn can_splice(first: Guest, second: Guest) -> Bool {
  var rng = random.new(0)
  for a in first.vocabulary() {
    for b in second.vocabulary() {
      if phrase.find_joint(a, b, edit rng) is not none { return true }
    }
  }

  false
}

test "each bird's sayings can be spliced with those of at least half of the others" {
  guest = each(Guest.all)
  partners = Guest.all.count(other => {
    other != guest and (can_splice(guest, other) or can_splice(other, guest))
  })

  expect partners >= Guest.all.size / 2
}
