// How a booked bird gets its cage.
part of house

// Each of the morning's arrivals gets the first free cage.
fn check_in(edit birds: List<Bird>, diary: Diary, day: Int) {
  proved require are_apart(birds)
  proved require every guest: Guest {
    is_here(guest, birds) == is_due(guest, diary.bookings, day - 1)
  }

  claim are_apart(birds)
  claim every guest: Guest { is_here(guest, birds) == is_due(guest, diary.bookings, day) }
  claim every bird in birds {
    is_among(bird, old birds) or (bird.is_fresh() and not is_here(bird.guest, old birds))
  }

  for at, booking in diary.bookings {
    invariant every guest: Guest {
      is_here(guest, birds)
        == (is_due(guest, diary.bookings[..at], day) or is_due(guest, diary.bookings, day - 1))
    }

    if booking.arrives != day { continue }
    proof has_room(birds, diary.bookings, booking)
    birds.push(Bird(booking.guest, cage_for_arrival(birds), day))
  }
}

fn cage_for_arrival(birds: [Bird]) -> Cage {
  proved require birds.size < cage_count
  claim never panics
  claim every bird in birds { bird.cage != result }

  spec taken = birds.map(bird => Int(bird.cage))
  prove any cage in 1..=cage_count { not taken.has(cage) } by {
    if every cage in 1..=cage_count { taken.has(cage) } {
      pigeonhole(range_list(1, cage_count + 1), cage => cage, taken)
    }
  }

  free_cage(birds) else panic("the diary never overbooks")
}

fn free_cage(birds: [Bird], room: Room? = none) -> Cage? {
  for cage in 1..=cage_count {
    if birds.all(bird => bird.cage != cage) and (room is none or room == room_of(cage)) {
      return cage
    }
  }

  none
}

// While a booked bird is yet to arrive, there are fewer birds than bookings.
proof fn has_room(birds: [Bird], bookings: [Booking], awaited: Booking) {
  require are_apart(birds), bookings.has(awaited), not is_here(awaited.guest, birds)
  require every bird in birds { diary.is_booked(bird.guest, bookings) }
  claim birds.size < bookings.size

  booked = bookings.map(booking => booking.guest)
  pigeonhole(birds, bird => bird.guest, booked)
}
