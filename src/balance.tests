// Keepers with different habits play whole seasons, to check that care is what pays. They also
// check the table of cages each morning, since only a careful keeper fills the house.
import ./bird { Bird }
import ./cage_table { expect_whole_table }
import ./chatter
import ./fittings { cage_count }
import ./house { House, Order }
import ./phrase
import ./screens

type Keeper = idle | smothering | drilling | careful

// A keeper shrugs off a refusal, such as having no lessons left.
fn House.attempt(edit self, bird: Bird, order: Order) {
  @arrange(bird.guest, order) catch _ {}
}

fn House.days_left(self, bird: Bird) -> Int { @booking(bird).leaves - @day }

fn weakest(bird: Bird) -> phrase.Phrase {
  bird.mind.arrived_with.min_by(own => bird.mind.strength_of(own)) else panic("it has four")
}

fn stray_load(bird: Bird) -> Int {
  bird.mind.memories.sum(memory => if memory.is_own { 0 } else { Int(memory.strength) })
}

// Gives the lessons to the birds with weak phrases who leave soonest, and grants wishes last thing.
fn House.give_lessons(edit self) {
  for bird in @birds.sorted_by(
    bird => bird.mind.strength_of(weakest(bird)) + 8 * @days_left(bird)
  ) {
    is_ready = bird.mind.strength_of(weakest(bird)) >= 50
    if is_ready and @days_left(bird) == 0 and @booking(bird).expectations().wish is some(word) {
      @attempt(bird, :set_lesson(phrase.known(word)))
    } else {
      @attempt(bird, :set_lesson(weakest(bird)))
    }
  }
}

fn House.risk(self) -> Int {
  @birds.sum(bird => {
    company = chatter.company_of(bird, @birds)
    urgency = if @days_left(bird) <= 4 { 3 } else { 1 }
    2 * urgency * company.count(other => bird.admires(other))
      + if company.is_empty() { 3 } else { 0 }
  })
}

// Makes the one move that best parts admirers from their idols.
fn House.separate(edit self) {
  var best = copy self
  for bird in @birds.filter(bird => bird.mood > 5) {
    for cage in 1..=cage_count {
      var tried = copy self
      tried.attempt(bird, :move_to_cage(cage))
      if tried.risk() < best.risk() { best = tried }
    }
  }

  self = best
}

fn House.hand_out_toys(edit self) {
  if @birds.min_by(bird => @days_left(bird)) is some(bird) { @attempt(bird, :set_toy(:puzzle)) }
  others = @birds.filter(bird => bird.toy != :puzzle)
  if others.max_by(bird => stray_load(bird) - 20 * @days_left(bird)) is some(bird) {
    @attempt(bird, :set_toy(:bell))
  }
}

fn season(keeper: Keeper, seed: Int) -> House {
  var house = House(seed)
  while not house.is_season_over() {
    match keeper {
      :idle => {}
      :smothering => {
        for bird in copy house.birds {
          house.attempt(bird, if house.days_left(bird) > 2 { :cover } else { :uncover })
        }

        house.give_lessons()
      }
      :drilling => house.give_lessons()
      :careful => {
        house.separate()
        house.hand_out_toys()
        house.give_lessons()
      }
    }

    expect_whole_table(house)
    _ = house.play_day()
  }

  house
}

fn typical_takings(keeper: Keeper) -> Int {
  List.filled_by(9, seed => season(keeper, seed).takings()).sorted()[4]
}

test "neglect and covers earn the lowest rank, and only care earns a high one" {
  set_time_limit(120s)
  expect screens.rank(typical_takings(each(:idle, :smothering))) == screens.rank(0)
  expect typical_takings(:idle) < typical_takings(:drilling) < 1000
  expect typical_takings(:careful) >= 1200
}

test "the highest rank can be reached" {
  set_time_limit(120s)
  best = List.filled_by(9, seed => season(:careful, seed).takings()).max() else 0
  expect screens.rank(best).contains("Parrot Whisperer")
}
