// Reads a line that the keeper typed, does what it says, and words the reply.
import unicode
import ./bird { Bird }
import ./fittings { Cage, Room, Toy, cage_count }
import ./help
import ./house { House, Order, Refusal }
import ./lesson { Uncoaxable }
import ./narration
import ./phrase { Phrase, Unsayable }
import ./prose { series }
import ./screens
import ./verbs { Verb }

pub data Reply { lines: List<Text>, is_last: Bool = false }

// Why a line was refused.
data Mistake { message: Text }

pub fn respond(edit house: House, line: [u8]) -> Reply {
  // A line that's refused changes nothing, whether it's the house or the reading that refuses it.
  claim if obey failed _ { identical(house, old house) }

  obey(edit house, line) catch e {
    message = match e {
      Mistake(mistake) => mistake.message
      Refusal(refusal) => explain(refusal)
      Unsayable(problem) => problem.message
      Uncoaxable(problem) => problem.message
    }

    Reply { lines: [message] }
  }
}

table explain(refusal: Refusal) -> Str {
  :not_here                 => "That bird isn't here."
  :room_is_full             => "That room is full. Name a cage to trade places with the bird in it."
  :cannot_teach_under_cover => "You can't teach a bird under a cover."
  :no_lessons_left          => "You've no time for another lesson today, unless you cancel one."
}

fn obey(edit house: House, line: [u8]) -> Reply {
  text = line.utf8() else fail Mistake { message: "That line isn't UTF-8 text." }
  (word, rest) = first_word(text)
  if word.is_empty() { return Reply { lines: [] } }

  verb = Verb.from_name(word)
    else fail Mistake { message: "That isn't a command. \"help\" lists them." }
  if verb.operands.is_empty() and not rest.is_empty() { fail usage(verb) }
  match verb {
    :next => next_day(edit house)
    :move => give_order(edit house, verb, rest, (_, place) => read_move(place))
    :cover => give_order(edit house, verb, rest, (_, _) => :cover)
    :uncover => give_order(edit house, verb, rest, (_, _) => :uncover)
    :toy => give_order(edit house, verb, rest, (_, toy) => :set_toy(read_toy(toy)))
    :teach => give_order(edit house, verb, rest, (_, said) => :set_lesson(phrase.parse(said)))
    :drill => give_order(edit house, verb, rest, (bird, _) => :set_lesson(weakest_phrase(bird)))
    :coax => give_coax(edit house, rest)
    :cancel => give_order(edit house, verb, rest, (_, _) => :set_lesson(none))
    :look => Reply { lines: screens.look_screen(house, read_bird(house, verb, rest).0) }
    :trace => Reply { lines: screens.trace_screen(read_bird(house, verb, rest).0) }
    :diary => Reply { lines: screens.diary_screen(house) }
    :rules => Reply { lines: help.rules_screen() }
    :house => Reply { lines: screens.house_screen(house) }
    :help => Reply { lines: help.help_screen() }
    :quit => Reply { lines: screens.closing(house), is_last: true }
  }
}

// Returns the first word in lower case, and the rest as it was typed.
fn first_word(text: Str) -> (Text, Str) {
  (word, rest) = unicode.split_prefix_where(unicode.trim(text), c => not c.is_space())
  (word.lower_ascii(), unicode.trim(rest))
}

fn usage(verb: Verb) -> Mistake { Mistake { message: "Type it like this: {verb.form()}" } }

fn next_day(edit house: House) -> Reply {
  story = narration.day(house.play_day())
  is_last = house.is_season_over()
  Reply {
    lines: story + if is_last { screens.closing(house) } else { screens.morning(house) },
    is_last,
  }
}

// Reads a bird's name, or the start of it, and returns the bird and the rest of the line.
fn read_bird(house: House, verb: Verb, operands: Str) -> (Bird, Str) {
  (name, rest) = first_word(operands)
  if name.is_empty() or rest.is_empty() != (verb.operands == "BIRD") { fail usage(verb) }

  match house.birds.filter(bird => bird.guest.name.starts_with(name)) {
    [bird] => (bird, rest)
    [] => fail Mistake { message: "No bird of that name is here." }
    several => {
      names = several.map(bird => copy bird.guest.called)
      fail Mistake { message: "Do you mean {series(names, "or")}?" }
    }
  }
}

fn give_order<E>(
  edit house: House,
  verb: Verb,
  operands: Str,
  read_order: fn(Bird, Str) -> Order fails E,
) -> Reply {
  (bird, rest) = read_bird(house, verb, operands)
  before = house.birds.map(other => screens.placement(other))
  house.arrange(bird.guest, read_order(bird, rest))

  // An order can affect a second bird, as when two trade cages.
  var lines = List<Text>()
  for at, now in house.birds {
    if now.guest == bird.guest or screens.placement(now) != before[at] {
      lines += screens.setup(house, now)
    }
  }

  Reply { lines }
}

fn read_move(place: Str) -> Order {
  if Room.from_name(place.lower_ascii()) is some(room) { return :move_to_room(room) }
  if place.to_int() is some(number) and Cage.of(number) is some(cage) { return :move_to_cage(cage) }

  rooms = series(Room.all.map(room => copy room.name), "or")
  fail Mistake { message: "Name a cage from 1 to {cage_count}, or a room: {rooms}." }
}

fn read_toy(typed: Str) -> Toy? {
  name = typed.lower_ascii()
  if name == "none" { return none }

  toys = series(Toy.all.map(toy => copy toy.name))
  Toy.from_name(name) else fail Mistake { message: "The toys are the {toys}." }
}

// The form is checked before the name, so that a line with no BIRD is told what to type.
fn give_coax(edit house: House, operands: Str) -> Reply {
  (digits, said) = first_word(first_word(operands).1)
  if said.is_empty() or not digits.bytes.all(byte => byte.is_digit()) { fail usage(:coax) }

  give_order(edit house, :coax, operands, (bird, _) => {
    :coax(read_stray(bird, digits), phrase.parse(said))
  })
}

fn read_stray(bird: Bird, digits: Str) -> Phrase {
  strays = bird.mind.strays()
  if digits.to_int() is some(number) and strays.get(number - 1) is some(stray) {
    return stray.saying.phrase
  }

  fail Mistake { message: "{bird.guest.called} has no stray {digits}." }
}

fn weakest_phrase(bird: Bird) -> Phrase {
  bird.mind.arrived_with.min_by(own => bird.mind.strength_of(own))
    else panic("every bird arrives with something to say")
}
