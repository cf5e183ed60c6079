// The whole game: the birds in their cages, and a day from morning to night.
import random { Rng }
import ./bird { Bird }
import ./cast { Guest }
import ./chatter { Remark }
import ./chatter_rules { has_listened, has_spent_day, is_possible }
import ./diary { Booking, Diary }
import ./fittings { Cage, Room, Toy, cage_count, room_of }
import ./goodbye { Goodbye }
import ./lesson { Coax, Lesson }
import ./mind { Memory }
import ./phrase { Phrase }
import ./pickup { Verdict }

pub const fee_per_day = 3
pub const lessons_per_day = 2

pub type Departure {
  pub readonly booking: Booking,
  pub readonly was_sulking: Bool,
  pub readonly verdict: Verdict,
}
  // The reactions, the stars and the tip depend on the booking and the recital, and nothing else.
  claim @verdict == pickup.judge(@booking.expectations(), @verdict.recital())

pub fn Departure.new(booking: Booking, was_sulking: Bool, recital: [Phrase]) -> Departure {
  Departure { booking, was_sulking, verdict: pickup.judge(booking.expectations(), recital) }
}

pub fn Departure.fee(self) -> Int { (@booking.leaves - @booking.arrives + 1) * fee_per_day }

pub type House {
  pub readonly day: Int = 1,
  pub readonly birds: List<Bird> = [],
  pub readonly diary: Diary,
  pub readonly departures: List<Departure> = [],
  rng: Rng,
}
  // No two birds share a cage, and no bird is here twice.
  claim are_apart(@birds)
  // The birds that are here are just those whose stays have begun, and no stay is overdue.
  claim every guest: Guest {
    is_here(guest, @birds) == is_due(guest, @diary.bookings, @day)
  }
  claim every booking in @diary.bookings { @day <= booking.leaves }
  // The reputation, and which owners will book again, follow from the recitals' stars alone.
  claim @diary.reputation == reputation_after(@departures)
  claim every guest: Guest {
    @diary.is_client(guest) == not is_put_off(guest, @departures)
  }
  // Only playing a day changes what a bird knows, whom it admires, the diary or the books.
  claim every method except [play_day, pick_up_all, pick_up] { is_only_rearranged(old self, self) }

spec fn is_only_rearranged(was: House, now: House) -> Bool {
  now.day == was.day
    and identical(now.diary, was.diary)
    and identical(now.departures, was.departures)
    and now.birds.size == was.birds.size
    and every at, bird in now.birds { bird.thinks_like(was.birds[at]) }
}

pub spec fn are_apart(birds: [Bird]) -> Bool {
  every i, bird in birds {
    every j in 0..i { birds[j].cage != bird.cage and birds[j].guest != bird.guest }
  }
}

spec fn is_here(guest: Guest, birds: [Bird]) -> Bool {
  any bird in birds { bird.guest == guest }
}

spec fn is_among(bird: Bird, birds: [Bird]) -> Bool {
  any other in birds { identical(other, bird) }
}

spec fn is_due(guest: Guest, bookings: [Booking], day: Int) -> Bool {
  any booking in bookings { booking.guest == guest and booking.arrives <= day }
}

spec fn reputation_after(departures: [Departure]) -> Int {
  last = departures.last() else return 30
  diary.reviewed(reputation_after(departures[..departures.size - 1]), last.verdict.stars)
}

spec fn is_put_off(guest: Guest, departures: [Departure]) -> Bool {
  any left in departures { left.booking.guest == guest and left.verdict.stars <= 2 }
}

// What happened from one morning to the next, in order.
pub data DayReport {
  day: Int,
  remarks: List<Remark>,
  departures: List<Departure>,
  goodbyes: Map<Guest, List<Goodbye>>,  // These are said to each bird that goes home.
  forgotten: List<(Guest, Memory)>,
  new_booking: Booking?,
}

pub fn House.new(seed: Int) -> House {
  claim every bird in result.birds { bird.is_fresh() }

  var rng = random.new(seed), birds = List<Bird>()
  diary = Diary(edit rng)
  check_in(edit birds, diary, 1)
  House { birds, diary, rng }
}

pub fn House.is_season_over(self) -> Bool { @diary.bookings.is_empty() }

pub fn House.takings(self) -> Int {
  // Each stay brings in £3 a day, and its tip.
  claim result == @departures.sum(
    stay => 3 * (stay.booking.leaves - stay.booking.arrives + 1) + stay.verdict.tip
  )

  @departures.sum(stay => stay.fee() + stay.verdict.tip)
}

pub fn House.bird(self, guest: Guest) -> read Bird? {
  @birds.first_where(bird => bird.guest == guest)
}

pub fn House.bird_in(self, cage: Cage) -> read Bird? {
  @birds.first_where(bird => bird.cage == cage)
}

pub fn House.booking(self, bird: Bird) -> Booking {
  @diary.bookings.first_where(booking => booking.guest == bird.guest)
    else panic("a bird is here only while it's booked")
}

pub type Order =
  | move_to_cage(Cage)  // If it's taken, the two birds trade places.
  | move_to_room(Room)
  | cover
  | uncover
  | set_toy(Toy?)  // A toy is taken from any other bird that has it.
  | set_lesson(Phrase?)
  | coax(stray: Phrase, said: Phrase)  // The stray has to be one of the bird's.

pub type Refusal = not_here | room_is_full | cannot_teach_under_cover | no_lessons_left

pub fn House.lessons_left(self) -> Int {
  lessons_per_day - @birds.count(bird => bird.lesson is not none)
}

// Orders only set the day up. Nothing is said or heard until it's played.
pub fn House.arrange(edit self, guest: Guest, order: Order) {
  claim if fails { identical(self, old self) }

  // A coax is of the phrases that were named, and its peanut goes by the bird's own owner.
  claim if succeeds and order is :coax(stray, said) {
    any bird in @birds {
      bird.guest == guest
        and bird.lesson is some(:coax(coax))
        and coax.is_made_of(stray, said, @booking(bird).expectations())
    }
  }

  at = @birds.find_where(bird => bird.guest == guest) else fail Refusal.not_here
  match order {
    :move_to_cage(cage) => {
      vacated = @birds[at].cage
      if @birds.find_where(bird => bird.cage == cage) is some(other) {
        @birds[other].cage = vacated
      }

      @birds[at].cage = cage
    }
    :move_to_room(room) => if @birds[at].room() != room {
      @birds[at].cage = free_cage(@birds, room) else fail Refusal.room_is_full
    }
    :cover => {
      @birds[at].is_covered = true
      @birds[at].lesson = none
    }
    :uncover => @birds[at].is_covered = false
    :set_toy(toy) => {
      if @birds.find_where(bird => bird.toy == toy) is some(other) { @birds[other].toy = none }
      @birds[at].toy = toy
    }
    :set_lesson(none) => @birds[at].lesson = none
    :set_lesson(some(said)) => @plan_lesson(at, :teach(said))
    :coax(stray, said) => {
      @plan_lesson(at, :coax(Coax(stray, said, @booking(@birds[at]).expectations())))
    }
  }
}

fn House.plan_lesson(edit self, at: Size, take lesson: Lesson) {
  if @birds[at].is_covered { fail Refusal.cannot_teach_under_cover }
  if @birds[at].lesson is none and @lessons_left() <= 0 { fail Refusal.no_lessons_left }
  @birds[at].lesson = lesson
}

// Each phrase of the recital is one that the bird knew by the evening, in words that trace back.
spec fn is_honest(left: Departure, birds: [Bird], remarks: [Remark]) -> Bool {
  any bird in birds {
    bird.guest == left.booking.guest and every (said, _) in left.verdict.reactions {
      chatter_rules.knows_after(bird, said.words, remarks)
        and chatter_rules.traces_back(said, bird, remarks)
    }
  }
}

spec fn is_recited_by(left: Departure, bird: Bird) -> Bool {
  bird.guest == left.booking.guest and every (said, _) in left.verdict.reactions {
    bird.mind.has_phrase(said.words)
      and mind.traces_back(said, bird.mind.arrived_with, bird.mind.heard)
  }
}

pub fn House.play_day(edit self) -> DayReport {
  // The books record the pickups that the report shows, and the phone rings as the reputation says.
  claim @departures == old @departures + result.departures
  claim @diary.follows_demand(old @day, result.new_booking)

  // The birds that go home are those promised for today, once each. Every other booking stands.
  claim result.day == old @day and @day == old @day + 1
  claim result.departures.map(left => left.booking)
    == (old @diary.bookings).filter(booking => booking.leaves == old @day)
  claim every booking in old @diary.bookings {
    booking.leaves == old @day or @diary.bookings.has(booking)
  }

  // All that's said, by day or at pickup, follows from the morning and the earlier remarks.
  claim every at, remark in result.remarks { is_possible(remark, old @birds, result.remarks[..at]) }
  claim every left in result.departures { is_honest(left, old @birds, result.remarks) }

  // Each pickup's goodbyes go by the birds as they were just before the day was played.
  spec leaving = old @leaving()
  claim every left in result.departures {
    any idol in old @birds {
      idol.guest == left.booking.guest
        and result.goodbyes.get(idol.guest) is some(goodbyes)
        and goodbye.are_right(goodbyes, idol, old @birds, leaving, result.remarks)
    }
  }

  // The report explains how each bird that stays has changed. An arrival starts with just its own
  // vocabulary, and has heard nothing.
  claim every bird in @birds {
    if is_here(bird.guest, old @birds) {
      any was in old @birds { has_spent_day(was, bird, old @birds, result.remarks) }
    } else {
      bird.is_fresh()
    }
  }

  day = @day
  company = Map.of(@birds, bird => (bird.guest, chatter.company_of(bird, @birds)))
  prove every bird in @birds { company.get(bird.guest) == chatter.company_of(bird, @birds) }
  remarks = chatter.talk(edit @birds, day, edit @rng)
  spec evening = @birds
  goodbyes = @goodbyes()
  prove every at, idol in old @birds {
    if leaving.has(idol.guest) {
      goodbyes.has(idol.guest)
        and goodbye.are_right(goodbyes[idol.guest], idol, old @birds, leaving, remarks)
    }
  } by {
    if leaving.has(idol.guest) {
      goodbye.go_by_the_morning(goodbyes[idol.guest], at, old @birds, evening, leaving, remarks)
    }
  }

  departures = @pick_up_all()
  prove every left in departures { is_honest(left, old @birds, remarks) }
  spec stayers = @birds
  forgotten = settle(edit @birds, company)

  // A bird that stays has listened to the day's talk, and then slept.
  prove every at, bird in @birds {
    any was in old @birds { has_spent_day(was, bird, old @birds, remarks) }
  } by {
    if evening.find_where(other => identical(other, stayers[at])) is some(i) {
      chatter_rules.day_and_night(
        (old @birds)[i],
        stayers[at],
        bird,
        old @birds,
        company[bird.guest],
        remarks,
      )
    }
  }

  // No bird that went home tonight is among tomorrow's arrivals.
  prove every guest: Guest {
    is_here(guest, @birds) == is_due(guest, @diary.bookings, day)
  }

  prove every booking in @diary.bookings { (old @diary.bookings).has(booking) }
  prove every booking in @diary.bookings {
    booking.arrives <= day or not is_here(booking.guest, old @birds)
  }

  new_booking = @diary.answer_phone(day, edit @rng)
  prove every guest: Guest {
    if is_here(guest, old @birds) and is_due(guest, @diary.bookings, day + 1) {
      is_here(guest, @birds)
    }
  }

  @day += 1
  check_in(edit @birds, @diary, @day)
  DayReport { day, remarks, departures, goodbyes, forgotten, new_booking }
}

fn House.leaving(self) -> List<Guest> {
  claim every guest: Guest {
    result.has(guest)
      == any booking in @diary.bookings { booking.guest == guest and booking.leaves == @day }
  }

  @diary.bookings.filter(booking => booking.leaves == @day).map(booking => booking.guest)
}

// The day's talk changes only minds, so the rooms, covers, toys, moods and admiration are still the
// morning's.
fn House.goodbyes(self) -> Map<Guest, List<Goodbye>> {
  claim every idol in @birds {
    if @leaving().has(idol.guest) {
      result.has(idol.guest) and goodbye.are_right(result[idol.guest], idol, @birds, @leaving(), [])
    }
  }

  leaving = @leaving()
  var goodbyes = Map<Guest, List<Goodbye>>()
  for bird in @birds {
    if leaving.has(bird.guest) { goodbyes[bird.guest] = goodbye.to(bird, @birds, leaving) }
  }

  goodbyes
}

// Puts each bird to sleep, given its company that day. Returns what they have forgotten.
fn settle(edit birds: [Bird], company: Map<Guest, List<Guest>>) -> List<(Guest, Memory)> {
  proved require every bird in birds { company.has(bird.guest) }
  claim every at, bird in birds { bird.has_slept((old birds)[at], company[bird.guest]) }

  var forgotten = List<(Guest, Memory)>()
  for edit bird in birds {
    bird.lesson = none
    for memory in bird.sleep(company[bird.guest]) { forgotten.push((bird.guest, memory)) }
  }

  forgotten
}

// Each of the morning's arrivals gets the first free cage.
fn check_in(edit birds: List<Bird>, diary: Diary, day: Int) {
  proved require are_apart(birds)
  proved require every guest: Guest {
    is_here(guest, birds) == is_due(guest, diary.bookings, day - 1)
  }

  claim are_apart(birds)
  claim every guest: Guest { is_here(guest, birds) == is_due(guest, diary.bookings, day) }
  claim every bird in birds {
    is_among(bird, old birds) or (bird.is_fresh() and not is_here(bird.guest, old birds))
  }

  for at, booking in diary.bookings {
    invariant every guest: Guest {
      is_here(guest, birds)
        == (is_due(guest, diary.bookings[..at], day) or is_due(guest, diary.bookings, day - 1))
    }

    if booking.arrives != day { continue }
    proof has_room(birds, diary.bookings, booking)
    birds.push(Bird(booking.guest, cage_for_arrival(birds), day))
  }
}

// While a booked bird is yet to arrive, there are fewer birds than bookings.
proof fn has_room(birds: [Bird], bookings: [Booking], awaited: Booking) {
  require are_apart(birds), bookings.has(awaited), not is_here(awaited.guest, birds)
  require every bird in birds { diary.is_booked(bird.guest, bookings) }
  claim birds.size < bookings.size

  booked = bookings.map(booking => booking.guest)
  pigeonhole(birds, bird => bird.guest, booked)
}

fn cage_for_arrival(birds: [Bird]) -> Cage {
  proved require birds.size < cage_count
  claim never panics
  claim every bird in birds { bird.cage != result }

  spec taken = birds.map(bird => Int(bird.cage))
  prove any cage in 1..=cage_count { not taken.has(cage) } by {
    if every cage in 1..=cage_count { taken.has(cage) } {
      pigeonhole(range_list(1, cage_count + 1), cage => cage, taken)
    }
  }

  free_cage(birds) else panic("the diary never overbooks")
}

fn free_cage(birds: [Bird], room: Room? = none) -> Cage? {
  for cage in 1..=cage_count {
    if birds.all(bird => bird.cage != cage) and (room is none or room == room_of(cage)) {
      return cage
    }
  }

  none
}

fn House.pick_up_all(edit self) -> List<Departure> {
  claim @departures == old @departures + result and @day == old @day
  claim result.map(left => left.booking)
    == (old @diary.bookings).filter(booking => booking.leaves == @day)
  claim every booking in @diary.bookings {
    booking.leaves > @day and (old @diary.bookings).has(booking)
  }

  claim every booking: Booking {
    @diary.bookings.has(booking) == ((old @diary.bookings).has(booking) and booking.leaves != @day)
  }

  claim every bird in @birds { is_among(bird, old @birds) }
  claim every left in result {
    any bird in old @birds { is_recited_by(left, bird) }
  }

  var departures = List<Departure>()
  due = @diary.bookings.filter(booking => booking.leaves == @day)
  prove diary.are_for_different_birds(due)
  prove every booking: Booking {
    due.has(booking) == (@diary.bookings.has(booking) and booking.leaves == @day)
  }

  for at, booking in due {
    invariant every other: Booking {
      @diary.bookings.has(other) == ((old @diary.bookings).has(other) and not due[..at].has(other))
    }

    // The bird is still booked and its stay has begun, so it's there to be picked up.
    prove @diary.bookings.has(booking) and is_due(booking.guest, @diary.bookings, @day)
    departures.push(@pick_up(booking))
  }

  departures
}

fn House.pick_up(edit self, booking: Booking) -> Departure {
  proved require @diary.bookings.has(booking) and is_here(booking.guest, @birds)
  claim result.booking == booking and @departures == old @departures + [result]
  claim @day == old @day
  claim every other: Booking {
    @diary.bookings.has(other) == ((old @diary.bookings).has(other) and other != booking)
  }

  claim every bird in @birds { is_among(bird, old @birds) }
  claim any bird in old @birds { is_recited_by(result, bird) }

  at = @birds.find_where(bird => bird.guest == booking.guest)
    else panic("a bird stays until it's picked up")
  departure = recite_to_owner(@birds.remove(at), booking, edit @rng)
  @diary.record_pickup(booking.guest, departure.verdict.stars)
  @departures.push(departure)

  // This bird leaves the cages and the diary together, and only its owner can have been put off.
  prove every guest: Guest {
    is_here(guest, @birds) == (is_here(guest, old @birds) and guest != booking.guest)
  }

  prove every guest: Guest {
    is_due(guest, @diary.bookings, @day)
      == (is_due(guest, old @diary.bookings, @day) and guest != booking.guest)
  }

  prove every guest: Guest {
    is_put_off(guest, @departures)
      == (is_put_off(guest, old @departures)
        or (guest == booking.guest and departure.verdict.stars <= 2))
  }

  departure
}

fn recite_to_owner(bird: Bird, booking: Booking, edit rng: Rng) -> Departure {
  // The owner reacts only to phrases that the bird knows, whose words it brought or has heard.
  claim every (said, _) in result.verdict.reactions {
    bird.mind.knows(said) and mind.traces_back(said, bird.mind.arrived_with, bird.mind.heard)
  }

  Departure(booking, bird.is_sulking(), bird.mind.recite(bird.is_sulking(), edit rng))
}
