// Reads a line that the keeper typed, does what it says, and words the reply.
import unicode
import ./bird { Bird }
import ./fittings { Cage, Room, Toy, cage_count }
import ./help
import ./house { House, Order, Refusal }
import ./lesson { Uncoaxable }
import ./narration
import ./phrase { Phrase, Unsayable }
import ./prose { series }
import ./screens
import ./verbs { Verb }

pub data Reply { lines: List<Text>, is_last: Bool = false }

// Why a line was refused.
data Mistake { message: Text }

pub fn respond(edit house: House, line: [u8]) -> Reply {
  // A line that's refused changes nothing, whether it's the house or the reading that refuses it.
  claim if obey failed _ { identical(house, old house) }

  obey(edit house, line) catch e {
    message = match e {
      Mistake(mistake) => mistake.message
      Refusal(refusal) => explain(refusal)
      Unsayable(problem) => problem.message
      Uncoaxable(problem) => problem.message
    }

    Reply { lines: [message] }
  }
}

table explain(refusal: Refusal) -> Str {
  :not_here                 => "That bird isn't here."
  :room_is_full             => "That room is full. Name a cage to trade places with the bird in it."
  :cannot_teach_under_cover => "You can't teach a bird under a cover."
  :no_lessons_left          => "You've no time for another lesson today, unless you cancel one."
}

fn obey(edit house: House, line: [u8]) -> Reply {
  claim if fails { identical(house, old house) }

  text = line.utf8() else fail Mistake { message: "That line isn't UTF-8 text." }
  Command { verb, name, digits, rest } = read_command(text) else return Reply { lines: [] }
  match verb {
    :next => next_day(edit house)
    :move => give_order(edit house, name, _ => read_move(rest))
    :cover => give_order(edit house, name, _ => :cover)
    :uncover => give_order(edit house, name, _ => :uncover)
    :toy => give_order(edit house, name, _ => :set_toy(read_toy(rest)))
    :teach => give_order(edit house, name, _ => :set_lesson(phrase.parse(rest)))
    :drill => give_order(edit house, name, bird => :set_lesson(weakest_phrase(bird)))
    :coax =>
      give_order(edit house, name, bird => :coax(read_stray(bird, digits), phrase.parse(rest)))
    :cancel => give_order(edit house, name, _ => :set_lesson(none))
    :look => Reply { lines: screens.look_screen(house, read_bird(house, name)) }
    :trace => Reply { lines: screens.trace_screen(read_bird(house, name)) }
    :house => Reply { lines: screens.house_screen(house) }
    :diary => Reply { lines: screens.diary_screen(house) }
    :rules => Reply { lines: help.rules_screen() }
    :help => Reply { lines: help.help_screen() }
    :quit => Reply { lines: screens.closing(house), is_last: true }
  }
}

// A line that has the form of its verb. An operand that the verb doesn't take is empty.
data Command { verb: Verb, name: Text = "", digits: Text = "", rest: Str = "" }

// Returns none for a blank line. This doesn't look at the house, so a line of the wrong form is
// told what to type before any other fault is found.
fn read_command(line: Str) -> Command? {
  var (word, unread) = first_word(line)
  if word.is_empty() { return none }

  verb = Verb.from_name(word)
    else fail Mistake { message: "That isn't a command. \"help\" lists them." }
  var command = Command { verb }
  for operand in verb.operands {
    if unread.is_empty() { fail usage(verb) }
    match operand {
      :bird => (command.name, unread) = first_word(unread)
      :number => (command.digits, unread) = first_word(unread)
      :place | :toy | :phrase => command.rest = replace(edit unread, "")
    }
  }

  if not unread.is_empty() or not command.digits.bytes.all(byte => byte.is_digit()) {
    fail usage(verb)
  }

  command
}

// Returns the first word in lower case, and the rest as it was typed.
fn first_word(text: Str) -> (Text, Str) {
  (word, rest) = unicode.split_prefix_where(unicode.trim(text), c => not c.is_space())
  (word.lower_ascii(), unicode.trim(rest))
}

fn usage(verb: Verb) -> Mistake { Mistake { message: "Type it like this: {verb.form()}" } }

fn next_day(edit house: House) -> Reply {
  story = narration.day(house.play_day())
  is_last = house.is_season_over()
  Reply {
    lines: story + if is_last { screens.closing(house) } else { screens.morning(house) },
    is_last,
  }
}

// Reads a bird's name, or the start of it.
fn read_bird(house: House, name: Str) -> Bird {
  match house.birds.filter(bird => bird.guest.name.starts_with(name)) {
    [bird] => bird
    [] => fail Mistake { message: "No bird of that name is here." }
    several => {
      names = several.map(bird => copy bird.guest.called)
      fail Mistake { message: "Do you mean {series(names, "or")}?" }
    }
  }
}

fn give_order<E>(edit house: House, name: Str, read_order: fn(Bird) -> Order fails E) -> Reply {
  bird = read_bird(house, name)
  before = house.birds.map(other => screens.placement(other))
  house.arrange(bird.guest, read_order(bird))

  // An order can affect a second bird, as when two trade cages.
  var lines = List<Text>()
  for at, now in house.birds {
    if now.guest == bird.guest or screens.placement(now) != before[at] {
      lines += screens.setup(house, now)
    }
  }

  Reply { lines }
}

fn read_move(place: Str) -> Order {
  if Room.from_name(place.lower_ascii()) is some(room) { return :move_to_room(room) }
  if place.to_int() is some(number) and Cage.of(number) is some(cage) { return :move_to_cage(cage) }

  rooms = series(Room.all.map(room => copy room.name), "or")
  fail Mistake { message: "Name a cage from 1 to {cage_count}, or a room: {rooms}." }
}

fn read_toy(typed: Str) -> Toy? {
  name = typed.lower_ascii()
  if name == "none" { return none }

  toys = series(Toy.all.map(toy => copy toy.name))
  Toy.from_name(name) else fail Mistake { message: "The toys are the {toys}." }
}

fn read_stray(bird: Bird, digits: Str) -> Phrase {
  strays = bird.mind.strays()
  if digits.to_int() is some(number) and strays.get(number - 1) is some(stray) {
    return stray.saying.phrase
  }

  fail Mistake { message: "{bird.guest.called} has no stray {digits}." }
}

fn weakest_phrase(bird: Bird) -> Phrase {
  bird.mind.arrived_with.min_by(own => bird.mind.strength_of(own))
    else panic("every bird arrives with something to say")
}
