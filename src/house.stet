// The whole game: the birds in their cages, and a day from morning to night.
part house/arrivals, house/lemmas, house/orders, house/pickups

import random { Rng }
import ./bird { Bird }
import ./cast { Guest }
import ./chatter { Remark }
import ./chatter_rules { has_spent_day, is_possible }
import ./diary { Booking, Diary }
import ./fittings { Cage, Room, Toy, cage_count, room_of }
import ./goodbye { Goodbye }
import ./house_rules {
  are_all_seen_off, are_apart, has_right_goodbyes, is_accounted_for, is_among, is_due, is_here,
  is_honest, is_only_rearranged, is_put_off, is_recited_by, reputation_after,
}
import ./lesson { Coax, Lesson }
import ./mind { Memory }
import ./phrase { Phrase }
import ./pickup { Verdict }

pub type House {
  pub readonly day: Int = 1,
  pub readonly birds: List<Bird> = [],
  pub readonly diary: Diary,
  pub readonly departures: List<Departure> = [],
  rng: Rng,
}
  // No two birds share a cage, and no bird is here twice.
  claim are_apart(@birds)
  // The birds that are here are just those whose stays have begun, and no stay is overdue.
  claim every guest: Guest {
    is_here(guest, @birds) == is_due(guest, @diary.bookings, @day)
  }
  claim every booking in @diary.bookings { @day <= booking.leaves }
  // The reputation, and which owners will book again, follow from the recitals' stars alone.
  claim @diary.reputation == reputation_after(@departures)
  claim every guest: Guest {
    @diary.is_client(guest) == not is_put_off(guest, @departures)
  }
  // Only playing a day changes what a bird knows, whom it admires, the diary or the books.
  claim every method except [play_day, pick_up_all, pick_up] { is_only_rearranged(old self, self) }

// What happened from one morning to the next, in order.
pub data DayReport {
  day: Int,
  remarks: List<Remark>,
  departures: List<Departure>,
  goodbyes: Map<Guest, List<Goodbye>>,  // These are said to each bird that goes home.
  forgotten: List<(Guest, Memory)>,
  new_booking: Booking?,
}

pub fn House.new(seed: Int) -> House {
  claim every bird in result.birds { bird.is_fresh() }

  var rng = random.new(seed), birds = List<Bird>()
  diary = Diary(edit rng)
  check_in(edit birds, diary, 1)
  House { birds, diary, rng }
}

pub fn House.is_season_over(self) -> Bool { @diary.bookings.is_empty() }

pub fn House.takings(self) -> Int {
  // Each stay brings in £3 a day, and its tip.
  claim result == @departures.sum(
    stay => 3 * (stay.booking.leaves - stay.booking.arrives + 1) + stay.verdict.tip
  )

  @departures.sum(stay => stay.fee() + stay.verdict.tip)
}

pub fn House.bird_in(self, cage: Cage) -> read Bird? {
  @birds.first_where(bird => bird.cage == cage)
}

pub fn House.booking(self, bird: Bird) -> Booking {
  @diary.bookings.first_where(booking => booking.guest == bird.guest)
    else panic("a bird is here only while it's booked")
}

pub fn House.play_day(edit self) -> DayReport {
  // The books record the pickups that the report shows, and the phone rings as the reputation says.
  claim @departures == old @departures + result.departures
  claim @diary.follows_demand(old @day, result.new_booking)

  // The birds that go home are those promised for today, once each. Every other booking stands.
  claim result.day == old @day and @day == old @day + 1
  claim result.departures.map(left => left.booking)
    == (old @diary.bookings).filter(booking => booking.leaves == old @day)
  claim every booking in old @diary.bookings {
    booking.leaves == old @day or @diary.bookings.has(booking)
  }

  // All that's said, by day or at pickup, follows from the morning and the earlier remarks.
  claim every at, remark in result.remarks { is_possible(remark, old @birds, result.remarks[..at]) }
  claim every left in result.departures { is_honest(left, old @birds, result.remarks) }

  // Each pickup's goodbyes go by the birds as they were just before the day was played.
  spec leaving = old @leaving()
  claim every left in result.departures { has_right_goodbyes(left, result, old @birds, leaving) }

  // The report explains how each bird that stays has changed, and an arrival starts afresh.
  claim every bird in @birds { is_accounted_for(bird, old @birds, result.remarks) }

  day = @day
  company = company_of_each(@birds)
  remarks = chatter.talk(edit @birds, day, edit @rng)
  spec evening = @birds
  goodbyes = @goodbyes()
  departures = @pick_up_all()
  spec stayers = @birds
  forgotten = settle(edit @birds, company)
  spec night = @birds
  new_booking = @diary.answer_phone(day, edit @rng)
  @day += 1
  check_in(edit @birds, @diary, @day)

  proof recitals_are_honest(departures, old @birds, evening, remarks)
  proof goodbyes_are_right(goodbyes, old @birds, evening, leaving, remarks)
  proof stayers_have_spent_day(old @birds, evening, stayers, night, company, remarks)
  DayReport { day, remarks, departures, goodbyes, forgotten, new_booking }
}

fn company_of_each(birds: [Bird]) -> Map<Guest, List<Guest>> {
  proved require are_apart(birds)
  claim every bird in birds { result.get(bird.guest) == chatter.company_of(bird, birds) }

  Map.of(birds, bird => (bird.guest, chatter.company_of(bird, birds)))
}

// Puts each bird to sleep, given its company that day. Returns what they have forgotten.
fn settle(edit birds: [Bird], company: Map<Guest, List<Guest>>) -> List<(Guest, Memory)> {
  proved require every bird in birds { company.has(bird.guest) }
  claim every at, bird in birds { bird.has_slept((old birds)[at], company[bird.guest]) }

  var forgotten = List<(Guest, Memory)>()
  for edit bird in birds {
    bird.lesson = none
    for memory in bird.sleep(company[bird.guest]) { forgotten.push((bird.guest, memory)) }
  }

  forgotten
}
