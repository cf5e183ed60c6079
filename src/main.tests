// These tests run the real main on a simulated machine.
import random
import server/scenarios { becomes_true, run_command, start_command }
import ./audit { audit }
import ./cast { Guest }

fn with_game(scene: fn()) { scenarios.run(main, autostart: false, scene) }

test "a season runs to its end, and ignores what's typed after it" with scenarios {
  with_game(() => {
    season = run_command("--seed 1", input: "next\n".repeat(35))
    expect season.exit_code == 0 and season.stderr == ""
    expect season.stdout.contains("=== Day 1: overheard ===")
    expect season.stdout.count("The season is over.") == 1
    expect run_command("--seed 1", input: "next\n".repeat(50) + "help\n") == season
  })
}

test "quitting and the end of the input both close the books" with scenarios {
  with_game(() => {
    days = "next\n".repeat(14)
    quit = run_command("--seed 1", input: days + "quit\nnext\n")
    expect quit.stdout.contains("=== The books ===") and not quit.stdout.contains("season is over")
    expect run_command("--seed 1", input: days) == quit
  })
}

test "each line is answered as it arrives, in whole lines" with scenarios {
  with_game(() => {
    game = start_command("")
    expect becomes_true(1s, () => game.stdout().ends_with("lists the commands.)\n"))
    game.type_text("sing\n")
    expect becomes_true(1s, () => game.stdout().ends_with("\"help\" lists them.\n"))
    game.type_text(" QUIT \r\n")
    expect game.wait_for_exit(1s) == 0
  })
}

test "a seed has to be a number" with scenarios {
  with_game(() => { expect run_command("--seed polly").exit_code == 2 })
}

// A season of orders given at random, many of them for birds that aren't here.
fn careless_season(seed: Int) -> Text {
  lessons = ["the sea is my shepherd", "Amen to you, my dear!", "rum", "Mind the gap."]
  var rng = random.new(seed), input = ""
  for _ in 0..35 {
    for _ in 0..rng.below(12) {
      name = Guest.all[rng.below(Guest.all.size)].name
      input += match rng.below(9) {
        0 | 1 => "move {name} {rng.between(1, 8)}\n"
        2 => "cover {name}\n"
        3 | 4 => "uncover {name}\n"
        5 => "toy {name} {["mirror", "bell", "puzzle", "none"][rng.below(4)]}\n"
        6 => "teach {name} {lessons[rng.below(lessons.size)]}\n"
        7 => "drill {name}\n"
        else => "cancel {name}\n"
      }
    }

    input += "house\nnext\n"
  }

  input
}

test "a whole season's transcript keeps the rules" with scenarios {
  set_time_limit(120s)
  seed = each(0..40)
  with_game(() => {
    season = run_command("--seed {seed}", input: careless_season(seed))
    expect season.exit_code == 0
    found = audit(season.stdout)
    expect found.pickups >= 8 and found.copies > 0 and found.splices > 0
  })
}

test "transcripts with every kind of goodbye keep the rules" with scenarios {
  with_game(() => {
    found = [40, 41, 42, 43].map(
      seed => audit(run_command("--seed {seed}", input: careless_season(seed)).stdout)
    )
    expect found.any(season => season.calls > 0)
    expect found.any(season => season.quiet_watches > 0)
    expect found.any(season => season.wordless_watches > 0)
  })
}

test "a transcript in which a wish is granted keeps the rules" with scenarios {
  with_game(() => {
    last_days =
      "teach captain The sea, the sea!\nhouse\nnext\nteach captain Sea legs\nhouse\nnext\n"
    found = audit(run_command("--seed 3", input: "next\n".repeat(5) + last_days).stdout)
    expect found.pickups == 2 and found.wishes == 1
  })
}

// A season in which each bird that's there is offered a lesson every day, until the lessons run
// out.
fn studious_season(lesson_for: fn(Guest) -> Text) -> Text {
  lessons = Guest.all.map(guest => "teach {guest.name} {lesson_for(guest)}\n")
  "{lessons.join("")}house\nnext\n".repeat(35)
}

test "a transcript with owners' words inside longer ones keeps the rules" with scenarios {
  input = studious_season(guest => {
    owner = guest.owner()
    if Int(guest) % 2 == 0 { "The {owner.fond_word}'s end" } else { "Self-{owner.sore_words[0]}" }
  })

  with_game(() => {
    expect audit(run_command("--seed 3", input: input).stdout).wishes > 0
  })
}

test "a transcript with marks that stand alone keeps the rules" with scenarios {
  input = studious_season(guest => {
    own = guest.vocabulary()[0].words
    if Int(guest) % 2 == 0 { "- {own.join(" & ")} !" } else { "{guest.called} - the one & only !" }
  })

  with_game(() => {
    expect audit(run_command("--seed 3", input: input).stdout).splices > 0
  })
}

test "a transcript with odd marks and capitals keeps the rules" with scenarios {
  input = studious_season(guest => {
    owner = guest.owner()
    own = guest.vocabulary()[1].words
    match Int(guest) % 4 {
      0 => "The★{owner.fond_word}´s‼\u{fe0f}end"
      1 => "Your sea\u{2011}dog&{owner.sore_words[0]}+1,000"
      2 => own.join("_").replace("i", "İ").replace("'", "‘")
      else => "The {owner.fond_word}.is\u{2012}your own"
    }
  })

  with_game(() => {
    found = audit(run_command("--seed 3", input: input).stdout)
    expect found.wishes > 0 and found.splices > 0
  })
}

test "a transcript with splices at an accented word keeps the rules" with scenarios {
  lessons = [
    "Un café noir",
    "Le café, s'il vous plaît!",
    "Quel café affreux!",
    "Mon café est froid.",
  ]
  input = lessons.map(lesson => "teach doom {lesson}\nhouse\nnext\n").join("").repeat(3)
  with_game(() => {
    transcript = run_command("--seed 3", input: input).stdout
    expect transcript.contains(`newly spliced at "café"`) and audit(transcript).splices > 0
  })
}

// A season in which birds are looked at and coaxed at random. Each ending has words that many
// strays share, and may finish with an owner's word or a phrase from home.
fn coaxing_season(seed: Int) -> Text {
  var rng = random.new(seed), input = ""
  for _ in 0..35 {
    for _ in 0..48 {
      guest = Guest.all[rng.below(Guest.all.size)]
      ending = match rng.below(4) {
        0 => "the is a your you {guest.owner().fond_word}"
        1 => "a you your is the {guest.owner().sore_words[0]}"
        2 => "is your the a you muddle"
        else => guest.vocabulary()[rng.below(4)].quoted()
      }

      input += match rng.below(12) {
        0 => "move {guest.name} {rng.between(1, 8)}\n"
        1 => "toy {guest.name} {["mirror", "bell", "puzzle"][rng.below(3)]}\n"
        2 => "teach {guest.name} {ending}\n"
        3 => "look {guest.name}\n"
        else => "coax {guest.name} {rng.between(1, 3)} {ending}\n"
      }
    }

    input += "house\nnext\n"
  }

  input
}

test "a transcript with coaxes keeps the rules" with scenarios {
  set_time_limit(120s)
  seed = each(0..10)
  with_game(() => {
    season = run_command("--seed {seed}", input: coaxing_season(seed))
    expect season.exit_code == 0
    found = audit(season.stdout)
    expect found.pickups >= 8 and 0 < found.coax_peanuts < found.coaxes
  })
}
