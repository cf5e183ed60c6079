// Checks the table of cages against the house that it shows.
import unicode
import ./bird { Bird }
import ./chatter
import ./fittings { Cage, Toy, cage_count }
import ./house { House, Order }
import ./keeper { Game }
import ./phrase
import ./screens

// Whom the bird admires, with as many names on each line as fit in `width`.
fn admired_lines(house: House, bird: Bird, width: Int) -> List<Text> {
  company = chatter.company_of(bird, house.birds)
  var lines = List<Text>(), line = ""
  for idol in house.birds {
    if not bird.admires(idol.guest) { continue }

    name = idol.guest.called + if company.has(idol.guest) { "!" } else { "" }
    if line.is_empty() {
      line = name
    } else if line.size + 1 + name.size <= width {
      line += " {name}"
    } else {
      lines.push(replace(edit line, name))
    }
  }

  lines + [line]
}

// No line passes 79 columns, and every cage, note and admired bird is in its place.
pub fn expect_whole_table(house: House) {
  lines = screens.house_screen(house)
  for line in lines { expect unicode.display_width(line) <= 79 }

  column = lines[0].size - "Admires".size
  var at = 1
  for cage in 1..=cage_count {
    row = lines[at]
    at += 1
    expect row.starts_with("{cage} ")
    bird = house.bird_in(cage) else continue

    cells = row.first_bytes(column).words().list()
    expect cells[2] == bird.guest.called and cells.has("covered") == bird.is_covered
    expect cells.has("lesson") == (bird.lesson is not none)
    expect Toy.all.all(toy => cells.has(toy.name) == (bird.toy == toy))
    expect cells.has("SULKING") == bird.is_sulking()

    admired = admired_lines(house, bird, 79 - column)
    expect row.pad_end(column)[column..] == admired[0]
    for more in admired[1..] {
      expect lines[at] == " ".repeat(column) + more
      at += 1
    }
  }

  expect lines[at].starts_with("Reputation ")
}

type Chore = move(Cage) | cover | uncover | toy(Toy) | teach

table order_for(chore: Chore) -> Order {
  :move(cage) => :move_to_cage(cage)
  :cover      => :cover
  :uncover    => :uncover
  :toy(toy)   => :set_toy(toy)
  :teach      => :set_lesson(phrase.known("Hello"))
}

type Routine = List<(Cage, Chore)> where it.size <= 8

test "the table fits and leaves nothing out, whatever the orders" (seed: Int, routine: Routine) {
  set_time_limit(120s)
  var house = House(seed)
  for _ in 0..14 {
    expect_whole_table(house)
    for (cage, chore) in routine {
      guest = house.bird_in(cage)?.guest else continue
      house.arrange(guest, order_for(chore)) catch _ { continue }
      expect_whole_table(house)
    }

    _ = house.play_day()
  }
}

test "the table shows each cage, and marks the idols that are in earshot" {
  var game = Game(seed: 3, lines: ["cover captain", "toy captain bell"])
  expect game.type_line("house").first_items(6) == [
    "Cage       Bird     Leaves  Firm  Strays  Notes         Admires",
    "1 parlor   Captain  day 7   4/4   0       covered bell",
    "2 parlor   Aspirin  day 7   4/4   0",
    "3 parlor   Button   day 12  4/4   0                     Aspirin! Doom",
    "4 kitchen  Doom     day 11  4/4   0                     Aspirin",
    "5 kitchen  -",
  ]
}

test "a list of admired birds that doesn't fit goes on below" {
  var game = Game(seed: 162, lines: ["next", "next", "next", "toy basil mirror", "drill basil"])
  expect game.type_line("house").first_items(6) == [
    "Cage       Bird      Leaves  Firm  Strays  Notes          Admires",
    "1 parlor   Bradshaw  day 9   4/4   0                      Basil! Biscuit!",
    "                                                          Button Polly",
    "2 parlor   Basil     day 9   4/4   0       mirror lesson  Bradshaw! Biscuit!",
    "                                                          Button Polly",
    "3 parlor   Biscuit   day 12  4/4   0                      Bradshaw! Basil!",
  ]
}
