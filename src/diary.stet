// The season's bookings, and the reputation that brings them in.
import random { Rng }
import ./cast { Guest }
import ./fittings { cage_count }
import ./pickup { Expectations, Stars }

pub const last_day = 35

const shortest_stay = 7
const longest_stay = 14
const days_of_notice = 2
const opening_guests = 4

// The bird arrives in the morning of one day, and is picked up in the evening of the other.
pub type Booking {
  pub readonly guest: Guest,
  pub readonly arrives: Int,
  pub readonly leaves: Int,
  pub readonly has_wish: Bool,
}
  // A stay lasts a week or two, and ends within the season.
  claim 7 <= @leaves - @arrives + 1 <= 14 and @leaves <= last_day

pub fn Booking.expectations(self) -> Expectations {
  claim result.vocabulary == @guest.vocabulary() and result.sore_words == @guest.owner().sore_words

  owner = @guest.owner()
  wish = if @has_wish { owner.fond_word } else { none }
  Expectations { vocabulary: @guest.vocabulary(), sore_words: owner.sore_words, wish }
}

// In tenths of a star.
pub type Reputation = Int where 10 <= it <= 50

pub type Diary {
  pub readonly bookings: List<Booking> = [],  // These are the birds who are here or on their way.
  pub readonly reputation: Reputation = 30,
  waiting: List<Guest>,
}
  // The house is never overbooked.
  claim @bookings.size <= cage_count
  // No bird is in the diary twice.
  claim are_for_different_birds(@bookings)
  claim every i, guest in @waiting {
    not is_booked(guest, @bookings) and every j in 0..i { @waiting[j] != guest }
  }

pub spec fn are_for_different_birds(bookings: [Booking]) -> Bool {
  every i, booking in bookings {
    every j in 0..i { bookings[j].guest != booking.guest }
  }
}

pub spec fn is_booked(guest: Guest, bookings: [Booking]) -> Bool {
  any booking in bookings { booking.guest == guest }
}

// The bird is booked, or its owner will phone when there's room.
pub spec fn Diary.is_client(self, guest: Guest) -> Bool {
  is_booked(guest, @bookings) or @waiting.has(guest)
}

// How many bookings the house can keep up at once.
pub table demand(reputation: Reputation) -> Int {
  45..=50 => 8
  40..=44 => 7
  35..=39 => 6
  30..=34 => 5
  20..=29 => 4
  else    => 3
}

// A better reputation never means fewer bookings.
pub proof fn reputation_pays(worse: Reputation, better: Reputation) {
  require worse <= better
  claim demand(worse) <= demand(better)
}

pub fn Diary.new(edit rng: Rng) -> Diary {
  claim result.reputation == 30 and every guest: Guest { result.is_client(guest) }
  claim every booking in result.bookings { booking.arrives == 1 }

  var waiting = Guest.all.map(guest => guest)
  rng.shuffle(edit waiting)
  var diary = Diary { waiting }
  for _ in 0..opening_guests {
    invariant every guest: Guest { diary.is_client(guest) }

    _ = diary.book(1, edit rng)
  }

  diary
}

// The evening's new booking, if there's the demand for one.
pub fn Diary.answer_phone(edit self, today: Int, edit rng: Rng) -> Booking? {
  claim @reputation == old @reputation
  claim every guest: Guest { @is_client(guest) == (old self).is_client(guest) }
  claim if result is some(booking) {
    @bookings == old @bookings + [booking] and booking.arrives == today + 2
  } else {
    @bookings == old @bookings
  }

  claim @follows_demand(today, result)

  @book(today + days_of_notice, edit rng)
}

// After an evening's call, or the lack of one: there was a booking if the reputation allowed one,
// an owner was waiting and a week's stay would fit in the season, and not otherwise.
pub spec fn Diary.follows_demand(self, today: Int, call: Booking?) -> Bool {
  if call is some(booking) {
    @bookings.has(booking) and @bookings.size <= demand(@reputation)
  } else {
    @bookings.size >= demand(@reputation) or @waiting.is_empty() or today + 8 > last_day
  }
}

fn Diary.book(edit self, arrives: Int, edit rng: Rng) -> Booking? {
  days_left = last_day - arrives + 1
  if @bookings.size >= demand(@reputation) or @waiting.is_empty() or days_left < shortest_stay {
    return none
  }

  days = rng.between(shortest_stay, min(longest_stay, days_left))
  has_wish = rng.below(3) == 0
  booking = Booking { guest: @waiting.remove(0), arrives, leaves: arrives + days - 1, has_wish }
  @bookings.push(booking)
  booking
}

pub fn would_return(stars: Stars) -> Bool { stars >= 3 }

// A third of the way to the review, to the nearest tenth of a star, but at least a tenth.
pub spec fn reviewed(reputation: Int, stars: Int) -> Int {
  gap = 10 * stars - reputation
  third = (gap + 1).floor_div(3)
  reputation + if third == 0 { gap.sign() } else { third }
}

// Ends a stay. The owner's stars move the reputation a third of the way, or at least a tenth.
pub fn Diary.record_pickup(edit self, guest: Guest, stars: Stars) {
  proved require is_booked(guest, @bookings)

  // A review pulls the reputation toward itself unless they're equal, and never past itself.
  claim @reputation != old @reputation or @reputation == stars * 10
  claim min(old @reputation, stars * 10) <= @reputation <= max(old @reputation, stars * 10)
  claim @reputation == reviewed(old @reputation, stars)

  // The owner stays a client after three stars or more, and nobody else is affected.
  claim @bookings == (old @bookings).filter(booking => booking.guest != guest)
  claim every other: Guest {
    @is_client(other) == if other == guest { stars >= 3 } else { (old self).is_client(other) }
  }

  @bookings.retain(booking => booking.guest != guest)
  gap = 10 * stars - @reputation
  @reputation += gap.sign() * max((gap.abs() + 1) / 3, 1)
  if would_return(stars) { @waiting.push(guest) }
}
