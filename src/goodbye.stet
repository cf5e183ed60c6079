// Who says goodbye to a bird that's going home, and how. This only reads the birds.
import ./bird { Bird }
import ./cast { Guest }
import ./fittings { cage_count }
import ./phrase { Phrase }

// With no `call`, the admirer only watches.
pub data Goodbye { admirer: Guest, call: Phrase? }

// The goodbyes to one bird, in order of cage. `leaving` is all who go home this evening.
pub fn to(idol: Bird, birds: [Bird], leaving: [Guest]) -> List<Goodbye> {
  var goodbyes = List<Goodbye>()
  for cage in 1..=cage_count {
    bird = birds.first_where(other => other.cage == cage) else continue
    if not leaving.has(bird.guest) and bird.is_awake_in(idol.room()) and bird.admires(idol.guest) {
      goodbyes.push(Goodbye { admirer: bird.guest, call: call_after(idol, bird) })
    }
  }

  goodbyes
}

// A bird can admire another on sight, so it may never have heard the words of its catchphrase.
fn call_after(idol: Bird, admirer: Bird) -> Phrase? {
  if admirer.is_sulking() or admirer.toy == :bell { return none }

  catchphrase = idol.mind.arrived_with[0]
  if admirer.mind.has_words_for(catchphrase) { catchphrase } else { none }
}
