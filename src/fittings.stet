// The house's rooms, cages and toys.

pub const cage_count = 8

pub type Cage = Int where 1 <= it <= cage_count

// A sound carries to every cage in its room, and no further.
pub table Room | note: Str {
  parlor       | "comfortable and quiet"
  kitchen      | "the radio is on, and birds sometimes copy it"
  attic        | "drafty, and bad for the mood"
}

pub table room_of(cage: Cage) -> Room {
  1..=3 => :parlor
  4..=6 => :kitchen
  else  => :attic
}

// The house has one of each.
pub table Toy | effect: Str {
  mirror      | "keeps a bird company, and reacts to all it says, good or bad"
  bell        | "the bird rings it instead of talking, but still listens"
  puzzle      | "the bird is too busy to copy or react, but still talks"
}
