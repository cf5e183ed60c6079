// How a bird goes home: its goodbyes, its recital and its bill.
part of house

pub const fee_per_day = 3

pub type Departure {
  pub readonly booking: Booking,
  pub readonly was_sulking: Bool,
  pub readonly verdict: Verdict,
}
  // The reactions, the stars and the tip depend on the booking and the recital, and nothing else.
  claim @verdict == pickup.judge(@booking.expectations(), @verdict.recital())

pub fn Departure.new(booking: Booking, was_sulking: Bool, recital: [Phrase]) -> Departure {
  Departure { booking, was_sulking, verdict: pickup.judge(booking.expectations(), recital) }
}

pub fn Departure.fee(self) -> Int { (@booking.leaves - @booking.arrives + 1) * fee_per_day }

fn House.leaving(self) -> List<Guest> {
  claim every guest: Guest {
    result.has(guest)
      == any booking in @diary.bookings { booking.guest == guest and booking.leaves == @day }
  }

  @diary.bookings.filter(booking => booking.leaves == @day).map(booking => booking.guest)
}

// The day's talk changes only minds, so the rooms, covers, toys, moods and admiration are still the
// morning's.
fn House.goodbyes(self) -> Map<Guest, List<Goodbye>> {
  claim are_all_seen_off(@birds, result, @leaving(), [])

  leaving = @leaving()
  var goodbyes = Map<Guest, List<Goodbye>>()
  for bird in @birds {
    if leaving.has(bird.guest) { goodbyes[bird.guest] = goodbye.to(bird, @birds, leaving) }
  }

  goodbyes
}

fn House.pick_up_all(edit self) -> List<Departure> {
  claim @departures == old @departures + result and @day == old @day
  claim result.map(left => left.booking)
    == (old @diary.bookings).filter(booking => booking.leaves == @day)
  claim every booking in @diary.bookings {
    booking.leaves > @day and (old @diary.bookings).has(booking)
  }

  claim every booking: Booking {
    @diary.bookings.has(booking) == ((old @diary.bookings).has(booking) and booking.leaves != @day)
  }

  claim every bird in @birds { is_among(bird, old @birds) }
  claim every left in result {
    any bird in old @birds { is_recited_by(left, bird) }
  }

  var departures = List<Departure>()
  due = @diary.bookings.filter(booking => booking.leaves == @day)
  prove diary.are_for_different_birds(due)
  prove every booking: Booking {
    due.has(booking) == (@diary.bookings.has(booking) and booking.leaves == @day)
  }

  for at, booking in due {
    invariant every other: Booking {
      @diary.bookings.has(other) == ((old @diary.bookings).has(other) and not due[..at].has(other))
    }

    // The bird is still booked and its stay has begun, so it's there to be picked up.
    prove @diary.bookings.has(booking) and is_due(booking.guest, @diary.bookings, @day)
    departures.push(@pick_up(booking))
  }

  departures
}

fn House.pick_up(edit self, booking: Booking) -> Departure {
  proved require @diary.bookings.has(booking) and is_here(booking.guest, @birds)
  claim result.booking == booking and @departures == old @departures + [result]
  claim @day == old @day
  claim every other: Booking {
    @diary.bookings.has(other) == ((old @diary.bookings).has(other) and other != booking)
  }

  claim every bird in @birds { is_among(bird, old @birds) }
  claim any bird in old @birds { is_recited_by(result, bird) }

  at = @birds.find_where(bird => bird.guest == booking.guest)
    else panic("a bird stays until it's picked up")
  departure = recite_to_owner(@birds.remove(at), booking, edit @rng)
  @diary.record_pickup(booking.guest, departure.verdict.stars)
  @departures.push(departure)

  // This bird leaves the cages and the diary together.
  prove every guest: Guest {
    is_here(guest, @birds) == (is_here(guest, old @birds) and guest != booking.guest)
  }

  prove every guest: Guest {
    is_due(guest, @diary.bookings, @day)
      == (is_due(guest, old @diary.bookings, @day) and guest != booking.guest)
  }

  departure
}

fn recite_to_owner(bird: Bird, booking: Booking, edit rng: Rng) -> Departure {
  proved require bird.guest == booking.guest
  claim is_recited_by(result, bird)

  Departure(booking, bird.is_sulking(), bird.mind.recite(bird.is_sulking(), edit rng))
}
