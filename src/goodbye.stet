// Who says goodbye to a bird that's going home, and how. This only reads the birds.
import ./bird { Bird }
import ./cast { Guest }
import ./chatter { Remark }
import ./chatter_rules { has_listened }
import ./fittings { cage_count, room_of }
import ./house_rules { are_apart }
import ./phrase { Phrase }

// With no `call`, the admirer only watches.
pub data Goodbye { admirer: Guest, call: Phrase? }

spec fn owes_goodbye(bird: Bird, idol: Bird, leaving: [Guest]) -> Bool {
  not leaving.has(bird.guest)
    and not bird.is_covered
    and room_of(bird.cage) == room_of(idol.cage)
    and bird.looks_up_to(idol.guest)
}

// A bird calls the catchphrase just if it isn't sulking, hasn't the bell, and brought each word or
// could hear it by the end of these remarks.
spec fn is_fitting(call: Phrase?, bird: Bird, idol: Bird, remarks: [Remark]) -> Bool {
  catchphrase = idol.mind.arrived_with.first() else return call is none
  if bird.mood > 3 and bird.toy != :bell and chatter_rules.traces_back(catchphrase, bird, remarks) {
    call == catchphrase
  } else {
    call is none
  }
}

// Each bird that owes a goodbye has one, and no other does. Their cages rise, so none has two.
pub spec fn are_right(
  goodbyes: [Goodbye],
  idol: Bird,
  birds: [Bird],
  leaving: [Guest],
  remarks: [Remark],
) -> Bool {
  (every bird in birds {
    owes_goodbye(bird, idol, leaving) == any said in goodbyes { said.admirer == bird.guest }
  })
    and (every said in goodbyes {
      any bird in birds {
        bird.guest == said.admirer and is_fitting(said.call, bird, idol, remarks)
      }
    })
    and are_in_cage_order(goodbyes, birds)
}

spec fn are_in_cage_order(goodbyes: [Goodbye], birds: [Bird]) -> Bool {
  every i, later in goodbyes {
    every j in 0..i {
      cage_of(goodbyes[j].admirer, birds) < cage_of(later.admirer, birds)
    }
  }
}

spec fn cage_of(guest: Guest, birds: [Bird]) -> Int {
  if birds.find_where(bird => bird.guest == guest) is some(at) { birds[at].cage } else { 0 }
}

// The goodbyes to one bird, in order of cage. `leaving` is all who go home this evening.
pub fn to(idol: Bird, birds: [Bird], leaving: [Guest]) -> List<Goodbye> {
  proved require are_apart(birds)
  claim are_right(result, idol, birds, leaving, [])

  var goodbyes = List<Goodbye>()
  for cage in 1..cage_count + 1 {
    invariant every bird in birds {
      (bird.cage < cage and owes_goodbye(bird, idol, leaving))
        == any said in goodbyes { said.admirer == bird.guest }
    }

    bird = birds.first_where(other => other.cage == cage) else continue
    if not leaving.has(bird.guest) and bird.is_awake_in(idol.room()) and bird.admires(idol.guest) {
      goodbyes.push(Goodbye { admirer: bird.guest, call: call_after(idol, bird) })
    }
  }

  goodbyes
}

// A bird can admire another on sight, so it may never have heard the words of its catchphrase.
fn call_after(idol: Bird, admirer: Bird) -> Phrase? {
  claim is_fitting(result, admirer, idol, [])

  if admirer.is_sulking() or admirer.toy == :bell { return none }

  catchphrase = idol.mind.arrived_with[0]
  if admirer.mind.has_words_for(catchphrase) { catchphrase } else { none }
}

// Goodbyes that are right for the birds in the evening are right for them as they were that
// morning.
pub proof fn go_by_the_morning(
  goodbyes: [Goodbye],
  at: Size,
  morning: [Bird],
  evening: [Bird],
  leaving: [Guest],
  remarks: [Remark],
) {
  require at < evening.size, evening.size == morning.size
  require every i, bird in evening { has_listened(morning[i], bird, remarks) }
  require are_right(goodbyes, evening[at], evening, leaving, [])
  claim are_right(goodbyes, morning[at], morning, leaving, remarks)

  prove every guest: Guest { cage_of(guest, morning) == cage_of(guest, evening) }
  prove every i, bird in evening {
    every said in goodbyes {
      is_fitting(said.call, bird, evening[at], [])
        == is_fitting(said.call, morning[i], morning[at], remarks)
    }
  }
}
