// What the keeper can arrange before a day is played.
part of house

pub const lessons_per_day = 2

pub type Order =
  | move_to_cage(Cage)  // If it's taken, the two birds trade places.
  | move_to_room(Room)
  | cover
  | uncover
  | set_toy(Toy?)  // A toy is taken from any other bird that has it.
  | set_lesson(Phrase?)
  | coax(stray: Phrase, said: Phrase)  // The stray has to be one of the bird's.

pub type Refusal = not_here | room_is_full | cannot_teach_under_cover | no_lessons_left

pub fn House.lessons_left(self) -> Int {
  lessons_per_day - @birds.count(bird => bird.lesson is not none)
}

// Orders only set the day up. Nothing is said or heard until it's played.
pub fn House.arrange(edit self, guest: Guest, order: Order) {
  claim if fails { identical(self, old self) }

  // A coax is of the phrases that were named, and its peanut goes by the bird's own owner.
  claim if succeeds and order is :coax(stray, said) {
    any bird in @birds {
      bird.guest == guest
        and bird.lesson is some(:coax(coax))
        and coax.is_made_of(stray, said, @booking(bird).expectations())
    }
  }

  at = @birds.find_where(bird => bird.guest == guest) else fail Refusal.not_here
  match order {
    :move_to_cage(cage) => {
      vacated = @birds[at].cage
      if @birds.find_where(bird => bird.cage == cage) is some(other) {
        @birds[other].cage = vacated
      }

      @birds[at].cage = cage
    }
    :move_to_room(room) => if @birds[at].room() != room {
      @birds[at].cage = free_cage(@birds, room) else fail Refusal.room_is_full
    }
    :cover => {
      @birds[at].is_covered = true
      @birds[at].lesson = none
    }
    :uncover => @birds[at].is_covered = false
    :set_toy(toy) => {
      if @birds.find_where(bird => bird.toy == toy) is some(other) { @birds[other].toy = none }
      @birds[at].toy = toy
    }
    :set_lesson(none) => @birds[at].lesson = none
    :set_lesson(some(said)) => @plan_lesson(at, :teach(said))
    :coax(stray, said) => {
      @plan_lesson(at, :coax(Coax(stray, said, @booking(@birds[at]).expectations())))
    }
  }
}

fn House.plan_lesson(edit self, at: Size, take lesson: Lesson) {
  if @birds[at].is_covered { fail Refusal.cannot_teach_under_cover }
  if @birds[at].lesson is none and @lessons_left() <= 0 { fail Refusal.no_lessons_left }
  @birds[at].lesson = lesson
}
