import ./bird { Sound }
import ./mind { Saying, Splice }
import ./phrase { Joint, known }

fn remark(voice: Voice, text: Str, responses: [(Guest, Response)] = []) -> Remark {
  sound = Sound { room: :parlor, voice, saying: Saying { phrase: known(text) } }
  Remark { sound, splice: none, responses: copy responses, is_mirrored: false }
}

test "a remark shows who said it, whether it's a stray and who responded" {
  expect overheard(remark(:bird(:polly), "Polly wants a cracker!", [(:doom, :applauds)]))
    == [`    Polly: "Polly wants a cracker!" (Doom sighs)`]
  expect overheard(remark(:bird(:polly), "Mind the gap.")) == [`  * Polly: "Mind the gap."`]
  expect overheard(remark(:lesson(:polly), "Hi", [(:polly, :copies), (:doom, :copies)]))
    == [`    You, to Polly: "Hi" (Polly earns a peanut; Doom COPIES it)`]
}

test "a new splice names its joint, on a second line if need be" {
  var spliced = remark(:bird(:polly), "Polly wants a divorce.", [(:doom, :echoes)])
  spliced.is_mirrored = true
  spliced.splice = Splice {
    first: known("Polly wants a cracker!"),
    second: known("My client wants a divorce."),
    joint: Joint { leave: 1, enter: 2 },
  }

  expect overheard(spliced) == [
    `  * Polly: "Polly wants a divorce."`,
    `        (newly spliced at "wants"; Doom says it back; the mirror agrees)`,
  ]
}

test "a coax's line says what the pupil turns, before any peanut" {
  (wish, peanut) = each(("bed", "; Polly earns a peanut"), ("sea", ""))
  expected = pickup.Expectations { vocabulary: [], sore_words: [], wish }
  coax = Coax(known("Go to town"), known("to bed"), expected)
  expect overheard(remark(:lesson(:polly), "to bed", [(:polly, :turns(coax))]))
      .map(line => copy line.trim())
      .join(" ")
    == `You, to Polly: "to bed" (Polly turns "Go to town" into "Go to bed"` + "{peanut})"
}

test "a pickup shows each line with its reaction, what was missed, and the bill" {
  booking = house.House(0).diary.bookings[0]
  expect booking.guest == :polly
  recital = [known("Give us a kiss, dear."), known("Polly wants a divorce.")]
  departure = Departure(booking, true, recital)
  expect pickup_scene(departure) == [
    "",
    "--- Granny Moss comes for Polly, who is sulking ---",
    `    Polly: "Give us a kiss, dear."`,
    "        Granny Moss beams.",
    `    Polly: "Polly wants a divorce."`,
    `        Granny Moss turns purple at the word "divorce".`,
    `  Granny Moss waits in vain for "Polly wants a cracker!"`,
    `  Granny Moss waits in vain for "Who's a pretty girl, then?"`,
    `  Granny Moss waits in vain for "Time for a nice cup of tea."`,
    "  1 star. Granny Moss pays £{departure.fee()}, tips £2 and won't be back.",
  ]
}
