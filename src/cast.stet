// The parrots who come to stay, and their owners.
import ./phrase { Phrase }
import ./words { Word }

pub type Manner = rowdy | grand | sweet | gloomy

// A bird admires, at first sight, any other whose manner is to its taste.
pub table Guest | called: Str | species: Str     | manner: Manner | taste: Manner {
  captain       | "Captain"   | "scarlet macaw"  | :rowdy         | :grand
  deacon        | "Deacon"    | "African grey"   | :grand         | :rowdy
  polly         | "Polly"     | "budgie"         | :sweet         | :rowdy
  clause        | "Clause"    | "eclectus"       | :gloomy        | :sweet
  morris        | "Morris"    | "black cockatoo" | :gloomy        | :rowdy
  biscuit       | "Biscuit"   | "conure"         | :rowdy         | :gloomy
  tosca         | "Tosca"     | "cockatoo"       | :grand         | :gloomy
  basil         | "Basil"     | "Amazon"         | :rowdy         | :sweet
  aspirin       | "Aspirin"   | "cockatiel"      | :gloomy        | :grand
  lucky         | "Lucky"     | "ringneck"       | :rowdy         | :rowdy
  button        | "Button"    | "lovebird"       | :sweet         | :gloomy
  bradshaw      | "Bradshaw"  | "monk parakeet"  | :grand         | :sweet
  sarge         | "Sarge"     | "kea"            | :grand         | :grand
  lotus         | "Lotus"     | "lorikeet"       | :sweet         | :grand
  doom          | "Doom"      | "galah"          | :gloomy        | :gloomy
  byron         | "Byron"     | "caique"         | :sweet         | :sweet
}

pub data Owner {
  name: Text,
  trade: Text,
  sore_words: List<Word>,  // A new phrase with one of these in it is a scandal.
  fond_word: Word,         // The owner may ask for a new phrase with this in it.
}

fn Owner.new(name: Str, trade: Str, sore_words: Str, fond_word: Str) -> Owner {
  Owner { name, trade, sore_words: phrase.known(sore_words).words, fond_word }
}

pub table Guest.owner(self) -> Owner {
  :captain  => Owner("Mr Flint", "retired smuggler", "police arrest court", "sea")
  :deacon   => Owner("Reverend Plum", "vicar", "rum gin damn", "amen")
  :polly    => Owner("Granny Moss", "grandmother", "dead body divorce", "birthday")
  :clause   => Owner("Ms Vane", "divorce lawyer", "love kiss sorry", "objection")
  :morris   => Owner("Mr Graves", "undertaker", "oven sausage run", "lilies")
  :biscuit  => Owner("Major Barker", "dog trainer", "bite pig fool", "walkies")
  :tosca    => Owner("Madame Forte", "soprano", "cough disgrace donkey", "bravo")
  :basil    => Owner("Chef Gaston", "chef", "rash worming rubbish", "delicious")
  :aspirin  => Owner("Dr Pell", "doctor", "dead pray court", "apple")
  :lucky    => Owner("Honest Sid", "bookmaker", "police lying loss", "jackpot")
  :button   => Owner("Miss Honeywell", "nursery teacher", "damn hate gin", "rainbow")
  :bradshaw => Owner("Mr Tibbs", "station announcer", "fire trousers never", "punctual")
  :sarge    => Owner("Inspector Crabbe", "detective", "tenner treasure kiss", "clue")
  :lotus    => Owner("Willow", "yoga teacher", "hate money hurt", "peace")
  :doom     => Owner("Kevin", "teenager", "pretty love potty", "whatever")
  :byron    => Owner("Dame Rosalind", "romantic novelist", "divorce rash liver", "moonlight")
}

// What the bird knows when it arrives, which is what its owner expects back.
pub fn Guest.vocabulary(self) -> List<Phrase> { sayings(self).map(text => phrase.known(text)) }

// These share many small words on purpose, to give the birds places to splice them.
fn sayings(guest: Guest) -> [Str; 4] {
  match guest {
    :captain => [
      "Hand over the rum!",
      "I will have your liver, you dog!",
      "The treasure is under the shed.",
      "Dead men want no breakfast.",
    ]
    :deacon => [
      "Let us pray for the roof fund.",
      "The Lord is my shepherd.",
      "Bless you, my child.",
      "Please stand for the next hymn.",
    ]
    :polly => [
      "Polly wants a cracker!",
      "Who's a pretty girl, then?",
      "Time for a nice cup of tea.",
      "Give us a kiss, dear.",
    ]
    :clause => [
      "My client wants a divorce.",
      "We are keeping the house.",
      "I will see you in court!",
      "Never sign a thing.",
    ]
    :morris => [
      "I am sorry for your loss.",
      "The body is in the van.",
      "Would you like the oak or the pine?",
      "He looks so peaceful in a tie.",
    ]
    :biscuit => [
      "Who's a good boy?",
      "Get off the sofa!",
      "That is not your sausage!",
      "Time for your worming tablet.",
    ]
    :tosca => [
      "Darling, you were dreadful.",
      "I cannot sing in this hat!",
      "Bring me my gin.",
      "The tenor is a pig.",
    ]
    :basil => [
      "This soup is a disgrace!",
      "Put the chicken in the oven.",
      "I want more butter!",
      "Table six wants a word.",
    ]
    :aspirin => [
      "This will only hurt a little.",
      "Take off your trousers and cough.",
      "How long have you had the rash?",
      "I am afraid it is your liver.",
    ]
    :lucky => [
      "Put a tenner on the grey!",
      "Run, you damn donkey!",
      "You owe me money, sunshine.",
      "Never tell the wife.",
    ]
    :button => [
      "We do not bite our friends.",
      "Who wants the potty?",
      "Use your indoor voice.",
      "I love your picture of a horse.",
    ]
    :bradshaw => [
      "We are sorry for the delay.",
      "Mind the gap.",
      "The next train is a bus.",
      "Please take your rubbish with you.",
    ]
    :sarge => [
      "You are under arrest!",
      "Where were you on Tuesday?",
      "The butler is lying.",
      "Open up, this is the police!",
    ]
    :lotus => [
      "Breathe in through your nose.",
      "You are a beautiful tree.",
      "Let go of your anger.",
      "Feel the love in your knees.",
    ]
    :doom => [
      "You are not my real dad!",
      "I hate this house.",
      "Get out of my room!",
      "Life is so unfair.",
    ]
    :byron => [
      "Kiss me, you fool!",
      "My heart is on fire.",
      "The duke wants a wife.",
      "Meet me in the stables at midnight.",
    ]
  }
}
