// The terms in which the house's claims are written. Only claims use them.
import ./bird { Bird }
import ./cast { Guest }
import ./chatter { Remark }
import ./chatter_rules
import ./diary { Booking }
import ./goodbye { Goodbye }
import ./house { DayReport, Departure, House }
import ./mind

pub spec fn are_apart(birds: [Bird]) -> Bool {
  every i, bird in birds {
    every j in 0..i { birds[j].cage != bird.cage and birds[j].guest != bird.guest }
  }
}

pub spec fn is_here(guest: Guest, birds: [Bird]) -> Bool {
  any bird in birds { bird.guest == guest }
}

pub spec fn is_among(bird: Bird, birds: [Bird]) -> Bool {
  any other in birds { identical(other, bird) }
}

pub spec fn is_due(guest: Guest, bookings: [Booking], day: Int) -> Bool {
  any booking in bookings { booking.guest == guest and booking.arrives <= day }
}

pub spec fn reputation_after(departures: [Departure]) -> Int {
  last = departures.last() else return 30
  diary.reviewed(reputation_after(departures[..departures.size - 1]), last.verdict.stars)
}

pub spec fn is_put_off(guest: Guest, departures: [Departure]) -> Bool {
  any left in departures { left.booking.guest == guest and left.verdict.stars <= 2 }
}

pub spec fn is_only_rearranged(was: House, now: House) -> Bool {
  now.day == was.day
    and identical(now.diary, was.diary)
    and identical(now.departures, was.departures)
    and now.birds.size == was.birds.size
    and every at, bird in now.birds { bird.thinks_like(was.birds[at]) }
}

// Each phrase of the recital is one that the bird knew by the evening, in words that trace back.
pub spec fn is_honest(left: Departure, birds: [Bird], remarks: [Remark]) -> Bool {
  any bird in birds {
    bird.guest == left.booking.guest and every (said, _) in left.verdict.reactions {
      chatter_rules.knows_after(bird, said.words, remarks)
        and chatter_rules.traces_back(said, bird, remarks)
    }
  }
}

// The owner reacts only to phrases that the bird knows, whose words it brought or has heard.
pub spec fn is_recited_by(left: Departure, bird: Bird) -> Bool {
  bird.guest == left.booking.guest and every (said, _) in left.verdict.reactions {
    bird.mind.has_phrase(said.words)
      and mind.traces_back(said, bird.mind.arrived_with, bird.mind.heard)
  }
}

// Each bird that's leaving has its goodbyes.
pub spec fn are_all_seen_off(
  birds: [Bird],
  goodbyes: Map<Guest, List<Goodbye>>,
  leaving: [Guest],
  remarks: [Remark],
) -> Bool {
  every idol in birds {
    if leaving.has(idol.guest) {
      goodbyes.has(idol.guest)
        and goodbye.are_right(goodbyes[idol.guest], idol, birds, leaving, remarks)
    }
  }
}

pub spec fn has_right_goodbyes(
  left: Departure,
  report: DayReport,
  morning: [Bird],
  leaving: [Guest],
) -> Bool {
  any idol in morning {
    idol.guest == left.booking.guest
      and report.goodbyes.get(idol.guest) is some(goodbyes)
      and goodbye.are_right(goodbyes, idol, morning, leaving, report.remarks)
  }
}

// A bird that was here in the morning has changed as the remarks say. An arrival has just its own
// vocabulary, and has heard nothing.
pub spec fn is_accounted_for(bird: Bird, morning: [Bird], remarks: [Remark]) -> Bool {
  if is_here(bird.guest, morning) {
    any was in morning { chatter_rules.has_spent_day(was, bird, morning, remarks) }
  } else {
    bird.is_fresh()
  }
}
