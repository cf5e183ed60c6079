// The whole game: the birds in their cages, and a day from morning to night.
import random { Rng }
import ./bird { Bird }
import ./cast { Guest }
import ./chatter { Remark }
import ./diary { Booking, Diary }
import ./fittings { Cage, cage_count }
import ./mind { Memory }
import ./pickup { Verdict }

pub const fee_per_day = 3

pub data Departure { booking: Booking, was_sulking: Bool, verdict: Verdict }

pub fn Departure.fee(self) -> Int { (@booking.leaves - @booking.arrives + 1) * fee_per_day }

pub type House {
  pub readonly day: Int = 1,
  pub readonly birds: List<Bird> = [],
  pub readonly diary: Diary,
  pub readonly departures: List<Departure> = [],
  rng: Rng,
}

// What happened from one morning to the next, in order.
pub data DayReport {
  day: Int,
  remarks: List<Remark>,
  departures: List<Departure>,
  forgotten: List<(Guest, Memory)>,
  new_booking: Booking?,
}

pub fn House.new(seed: Int) -> House {
  var rng = random.new(seed)
  diary = Diary(edit rng)
  var house = House { diary, rng }
  house.check_in()
  house
}

pub fn House.is_season_over(self) -> Bool { @diary.bookings.is_empty() }

pub fn House.takings(self) -> Int { @departures.sum(stay => stay.fee() + stay.verdict.tip) }

pub fn House.bird(self, guest: Guest) -> read Bird? {
  @birds.first_where(bird => bird.guest == guest)
}

pub fn House.bird_in(self, cage: Cage) -> read Bird? {
  @birds.first_where(bird => bird.cage == cage)
}

pub fn House.booking(self, bird: Bird) -> Booking {
  @diary.bookings.first_where(booking => booking.guest == bird.guest)
    else panic("a bird is here only while it's booked")
}

pub fn House.play_day(edit self) -> DayReport {
  day = @day
  remarks = chatter.talk(edit @birds, day, edit @rng)
  company = Map.of(@birds, bird => (bird.guest, chatter.company_of(bird, @birds)))
  departures = @check_out()

  var forgotten = List<(Guest, Memory)>()
  for edit bird in @birds {
    bird.lesson = none
    for memory in bird.sleep(company[bird.guest]) { forgotten.push((bird.guest, memory)) }
  }

  new_booking = @diary.answer_phone(day, edit @rng)
  @day += 1
  @check_in()
  DayReport { day, remarks, departures, forgotten, new_booking }
}

// Each of the morning's arrivals gets the first free cage.
fn House.check_in(edit self) {
  for booking in @diary.bookings.filter(booking => booking.arrives == @day) {
    @birds.push(Bird(booking.guest, @free_cage() else panic("the diary never overbooks"), @day))
  }
}

fn House.free_cage(self) -> Cage? {
  for cage in 1..=cage_count {
    if @bird_in(cage) is none { return cage }
  }

  none
}

fn House.check_out(edit self) -> List<Departure> {
  var departures = List<Departure>()
  for booking in @diary.bookings.filter(booking => booking.leaves == @day) {
    at = @birds.find_where(bird => bird.guest == booking.guest)
      else panic("a bird stays until it's picked up")
    departure = send_home(@birds.remove(at), booking, edit @rng)
    @diary.check_out(booking.guest, departure.verdict.stars)
    departures.push(departure)
  }

  @departures.extend(departures)
  departures
}

fn send_home(bird: Bird, booking: Booking, edit rng: Rng) -> Departure {
  recital = bird.mind.recite(bird.is_sulking(), edit rng)
  verdict = pickup.judge(booking.expectations(), recital)
  Departure { booking, was_sulking: bird.is_sulking(), verdict }
}
