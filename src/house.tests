test "each bird has its own cage, and goes home once, on the promised day" (seed: Int) {
  var house = House(seed), promised = copy house.diary.bookings
  while not house.is_season_over() {
    expect house.day <= diary.last_day
    due = promised.filter(stay => stay.arrives <= house.day <= stay.leaves)
    expect Set.of(house.birds.map(bird => bird.guest)) == Set.of(due.map(stay => stay.guest))
    expect Set.of(house.birds.map(bird => bird.cage)).size == due.size

    report = house.play_day()
    expect report.departures.map(left => left.booking)
      == due.filter(stay => stay.leaves == report.day)
    if report.new_booking is some(booking) { promised.push(booking) }
  }

  expect house.birds.is_empty() and house.departures.size == promised.size
  expect house.takings()
    == promised.sum(stay => 3 * (stay.leaves - stay.arrives + 1))
      + house.departures.sum(left => left.verdict.tip)
}

test "a seed repeats a season" {
  var first = House(7), second = House(7)
  while not first.is_season_over() { expect first.play_day() == second.play_day() }
}
