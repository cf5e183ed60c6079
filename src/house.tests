import ./phrase { known }

test "each bird has its own cage, and goes home once, on the promised day" (seed: Int) {
  var house = House(seed), promised = copy house.diary.bookings
  while not house.is_season_over() {
    expect house.day <= diary.last_day
    due = promised.filter(stay => stay.arrives <= house.day <= stay.leaves)
    expect Set.of(house.birds.map(bird => bird.guest)) == Set.of(due.map(stay => stay.guest))
    expect Set.of(house.birds.map(bird => bird.cage)).size == due.size

    report = house.play_day()
    expect report.departures.map(left => left.booking)
      == due.filter(stay => stay.leaves == report.day)
    if report.new_booking is some(booking) { promised.push(booking) }
  }

  expect house.birds.is_empty() and house.departures.size == promised.size
  expect house.takings()
    == promised.sum(stay => 3 * (stay.leaves - stay.arrives + 1))
      + house.departures.sum(left => left.verdict.tip)
}

test "a seed repeats a season" {
  var first = House(7), second = House(7)
  while not first.is_season_over() { expect first.play_day() == second.play_day() }
}

// The house on its first morning, with birds in cages 1 to 4.
fn opening() -> (House, List<Guest>) {
  house = House(0)
  (house, house.birds.map(bird => bird.guest))
}

fn House.cages(self) -> List<Int> { @birds.map(bird => Int(bird.cage)) }

test "a bird moves to a free cage, or trades places with another" {
  var (house, guests) = opening()
  house.arrange(guests[0], :move_to_cage(8))
  house.arrange(guests[1], :move_to_cage(4))
  house.arrange(guests[2], :move_to_cage(3))
  expect house.cages() == [8, 4, 3, 2]
}

test "a bird moves to a room only if there's a cage for it" {
  var (house, guests) = opening()
  expect house.arrange(guests[3], :move_to_room(:parlor)) fails :room_is_full
  house.arrange(guests[2], :move_to_room(:parlor))
  house.arrange(guests[0], :move_to_room(:kitchen))
  expect house.cages() == [5, 2, 3, 4]
}

test "there's one of each toy" {
  var (house, guests) = opening()
  house.arrange(guests[0], :set_toy(:mirror))
  house.arrange(guests[1], :set_toy(:bell))
  house.arrange(guests[2], :set_toy(:mirror))
  house.arrange(guests[3], :set_toy(none))
  expect house.birds.map(bird => bird.toy) == [none, :bell, :mirror, none]
}

test "there are two lessons a day, which can be changed until the day is played" {
  var (house, guests) = opening()
  lesson: Order = :set_lesson(known("Hello"))
  house.arrange(guests[0], lesson)
  house.arrange(guests[1], lesson)
  expect house.arrange(guests[2], lesson) fails :no_lessons_left

  house.arrange(guests[0], :set_lesson(known("Goodbye")))
  house.arrange(guests[1], :cover)
  expect house.arrange(guests[1], lesson) fails :cannot_teach_under_cover
  house.arrange(guests[3], lesson)

  _ = house.play_day()
  expect house.birds[0].mind.knows(known("Goodbye")) and house.birds[3].mind.knows(known("Hello"))
  expect not house.birds.first_items(3).any(bird => bird.mind.knows(known("Hello")))
  expect house.lessons_left() == 2
}

test "a bird that isn't here takes no orders" {
  var (house, guests) = opening()
  absent = Guest.all.first_where(guest => not guests.has(guest)) else panic("there are 16")
  expect house.arrange(absent, :cover) fails :not_here
}
