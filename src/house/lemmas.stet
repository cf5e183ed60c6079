// Why `House.play_day` keeps its claims. Each of its steps goes by the birds as it finds them, and
// these lemmas carry what a step promises back to the morning.
part of house

spec fn have_listened(morning: [Bird], evening: [Bird], remarks: [Remark]) -> Bool {
  evening.size == morning.size
    and every at, bird in evening { chatter_rules.has_listened(morning[at], bird, remarks) }
}

proof fn recitals_are_honest(
  departures: [Departure],
  morning: [Bird],
  evening: [Bird],
  remarks: [Remark],
) {
  require have_listened(morning, evening, remarks)
  require every left in departures {
    any bird in evening { is_recited_by(left, bird) }
  }

  claim every left in departures { is_honest(left, morning, remarks) }
}

proof fn goodbyes_are_right(
  goodbyes: Map<Guest, List<Goodbye>>,
  morning: [Bird],
  evening: [Bird],
  leaving: [Guest],
  remarks: [Remark],
) {
  require have_listened(morning, evening, remarks)
  require are_all_seen_off(evening, goodbyes, leaving, [])
  claim are_all_seen_off(morning, goodbyes, leaving, remarks)

  prove every at, idol in morning {
    if leaving.has(idol.guest) {
      goodbyes.has(idol.guest)
        and goodbye.are_right(goodbyes[idol.guest], idol, morning, leaving, remarks)
    }
  } by {
    if leaving.has(idol.guest) {
      goodbye.go_by_the_morning(goodbyes[idol.guest], at, morning, evening, leaving, remarks)
    }
  }
}

// A bird that stays has listened to the day's talk, and then slept.
proof fn stayers_have_spent_day(
  morning: [Bird],
  evening: [Bird],
  stayers: [Bird],
  night: [Bird],
  company: Map<Guest, List<Guest>>,
  remarks: [Remark],
) {
  require have_listened(morning, evening, remarks)
  require every bird in morning {
    company.has(bird.guest) and every other: Guest {
      company[bird.guest].has(other) == chatter.are_together(bird, other, morning)
    }
  }

  require every bird in stayers { is_among(bird, evening) }
  require night.size == stayers.size
  require every at, bird in night {
    company.has(bird.guest) and bird.has_slept(stayers[at], company[bird.guest])
  }

  claim every at, bird in night {
    any was in morning { has_spent_day(was, bird, morning, remarks) }
  } by {
    if evening.find_where(other => identical(other, stayers[at])) is some(i) {
      chatter_rules.day_and_night(
        morning[i],
        stayers[at],
        bird,
        morning,
        company[bird.guest],
        remarks,
      )
    }
  }
}
