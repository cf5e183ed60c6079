import random
import ./keeper { Game }

// Every stay of a season in which each owner gives these stars.
fn season(stars: Stars, seed: Int) -> List<Booking> {
  var rng = random.new(seed)
  var diary = Diary(edit rng), stays = List<Booking>()
  for day in 1..=last_day {
    for booking in diary.bookings.filter(booking => booking.leaves == day) {
      diary.record_pickup(booking.guest, stars)
      stays.push(booking)
    }

    _ = diary.answer_phone(day, edit rng)
    guests = diary.bookings.map(booking => booking.guest)
    expect Set.of(guests).size == guests.size
  }

  expect diary.bookings.is_empty()
  stays
}

test "the house opens with four birds" (seed: Int) {
  var rng = random.new(seed)
  expect Diary(edit rng).bookings.map(booking => booking.arrives) == [1, 1, 1, 1]
}

test "better recitals bring more bookings" {
  seed = each(0..20)
  expect season(1, seed).size < season(3, seed).size < season(5, seed).size
}

test "the house keeps up three bookings at worst, and fills every cage from 4.5 stars" {
  steps: List<Reputation> = [10, 19, 20, 29, 30, 34, 35, 39, 40, 44, 45, 50]
  expect steps.map(reputation => demand(reputation)) == [3, 3, 4, 4, 5, 5, 6, 6, 7, 7, 8, 8]
}

test "an unhappy owner never books again" (seed: Int) {
  guests = season(2, seed).map(stay => stay.guest)
  expect Set.of(guests).size == guests.size
}

test "happy owners book again" {
  guests = season(5, each(0..20)).map(stay => stay.guest)
  expect Set.of(guests).size < guests.size
}

test "a review moves the reputation a third of the way" {
  bookings =
    [Guest.polly, :doom].map(guest => Booking { guest, arrives: 1, leaves: 7, has_wish: false })
  var diary = Diary { bookings, waiting: [] }
  diary.record_pickup(:polly, 5)
  expect diary.reputation == 37
  diary.record_pickup(:doom, 1)
  expect diary.reputation == 28 and diary.waiting == [:polly]
}

fn after_review(reputation: Reputation, stars: Stars) -> Reputation {
  booking = Booking { guest: :polly, arrives: 1, leaves: 7, has_wish: false }
  var diary = Diary { bookings: [booking], reputation, waiting: [] }
  diary.record_pickup(:polly, stars)
  diary.reputation
}

test "steady reviews bring the reputation all the way" {
  var reputation: Reputation = 30
  for expected in [33, 35, 37, 38, 39, 40, 40] {
    reputation = after_review(reputation, 4)
    expect reputation == expected
  }
}

test "three stars lift a reputation of 2.9, and bring the fifth booking" {
  var game = Game(seed: 9, days: 13)
  expect game.type_line("diary").has("At 3.0 stars, you can keep up 5 bookings at once.")
}

test "three stars lower a reputation of 3.1" {
  var game = Game(seed: 16, days: 8)
  expect game.house.diary.reputation == 31
  expect game.type_line("next").any(line => line.starts_with("  3 stars. Reverend Plum"))
  expect game.house.diary.reputation == 30
}
