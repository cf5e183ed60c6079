// The house's rooms, cages and toys.

pub const cage_count = 8

pub type Cage = Int where 1 <= it <= cage_count

// A sound carries to every cage in its room, and no further.
pub table Room | title: Str | note: Str {
  parlor       | "Parlor"   | "comfortable"
  kitchen      | "Kitchen"  | "the radio is always on"
  attic        | "Attic"    | "drafty, and bad for the mood"
}

pub table room_of(cage: Cage) -> Room {
  1..=3 => :parlor
  4..=6 => :kitchen
  else  => :attic
}

// The house has one of each.
pub table Toy | effect: Str {
  mirror      | "company of a sort: it reacts to all that the bird says, good or bad"
  bell        | "the bird rings it instead of talking, but still listens"
  puzzle      | "the bird is too busy to copy others or react to them, but still talks"
}
