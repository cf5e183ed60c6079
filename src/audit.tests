// Checks the game's rules against nothing but what it prints. It's written from the spec's words,
// and calls none of the game's code.
import unicode

// A phrase's words, in lower case and without punctuation. A mark that stands alone isn't one.
type Words = List<Text>

type Boarder {
  arrived: Int,
  leaves: Int,
  sore_words: Words,
  wish: Text?,
  home: List<Words> = [],
  knows: List<Words> = [],
  could_hear: Set<Text> = Set(),
  catchphrase: Text,  // This is spelled as it was shown, in its quotes.
  cage: Text = "",
  room: Text = "",
  is_covered: Bool = false,
  is_quiet: Bool = false,    // It's sulking or has the bell.
  idols: List<Text> = [],    // These are in its earshot.
  admired: List<Text> = [],  // These may be anywhere.
  lesson: Words = [],
  coax: (Words, Words)? = none,  // These are the stray and the result that were last shown.
}

pub type Audit {
  boarders: Map<Text, Boarder> = Map(),
  day: Int = 0,
  arrival: List<Text> = [],  // These are the lines so far about the bird that's arriving.
  subject: Text = "",        // This is the bird that's being shown or picked up.
  room: Text = "",
  recital: List<Words> = [],
  missed: List<Words> = [],
  points: Int = 0,
  goodbyes_due: List<Text> = [],  // These have to be the next lines.
  takings: Int = 0,
  bills: List<Text> = [],  // These are the ends of the rows that the books have yet to show.
  reputation: Int = 30,    // This is in tenths of a star.
  put_off: Set<Text> = Set(),
  promised: Map<Text, (Int, Int)> = Map(),  // These are the first and last days of stays to come.
  part: Part = :morning,
  pub readonly splices: Int = 0,
  pub readonly copies: Int = 0,
  pub readonly pickups: Int = 0,
  pub readonly wishes: Int = 0,
  pub readonly coaxes: Int = 0,
  pub readonly coax_peanuts: Int = 0,
  pub readonly calls: Int = 0,
  pub readonly quiet_watches: Int = 0,
  pub readonly wordless_watches: Int = 0,
}

type Part = morning | arrival | chatter | pickup | night | books

// The transcript has to show the table of cages after each day's last order.
pub fn audit(transcript: Str) -> Audit {
  var audit = Audit {}
  for line in unwrapped(transcript) { audit.read_line(line) }
  expect audit.goodbyes_due.is_empty()
  audit
}

// Puts a remark's notes back on its own line, and all the birds that one admires on its row.
fn unwrapped(transcript: Str) -> List<Text> {
  var lines = List<Text>()
  for line in transcript.replace("\n        (", " (").lines() {
    is_in_aside = lines.last() is some(last) and last.contains("\" (") and not last.ends_with(")")
    if is_in_aside or line.starts_with(" ".repeat(40)) {
      lines[lines.size - 1] += " {line.trim()}"
    } else {
      lines.push(line)
    }
  }

  lines
}

fn between(text: Str, before: Str, after: Str) -> Str {
  (_, some(rest)) = text.cut_text(before) else panic("no {before} in {text}")
  rest.cut_text(after).0
}

fn number_between(text: Str, before: Str, after: Str) -> Int {
  between(text, before, after).to_int() else panic("no number after {before} in {text}")
}

table as_heard(c: Char) -> Char {
  '‘' or '’' or '\u{2bc}' or '´' or '`' => '\''
  '\u{2010}' or '\u{2011}'              => '-'
  'İ'                                   => 'i'
  else                                  => unicode.lower_char(c)
}

fn is_letter_or_digit(c: Char) -> Bool { unicode.is_letter(c) or unicode.is_digit(c) }

fn is_in_word(before: Char, c: Char, after: Char) -> Bool {
  is_letter_or_digit(c)
    or (c is '-' | '\'' | '.' and is_letter_or_digit(before) and is_letter_or_digit(after))
    or (c is ',' | ':' | '/' and unicode.is_digit(before) and unicode.is_digit(after))
}

// No audited lesson has an emoji that's a word.
fn first_quote(line: Str) -> Words {
  chars = " {between(line, "\"", "\"")} ".char_list().map(c => as_heard(c))
  var spaced = ""
  for at in 1..chars.size - 1 {
    spaced.push_char(
      if is_in_word(chars[at - 1], chars[at], chars[at + 1]) { chars[at] } else { ' ' }
    )
  }

  spaced.words().map(word => copy word)
}

// Reads `"…" into "…"`.
fn stray_and_result(text: Str) -> (Words, Words) {
  (first_quote(text), first_quote("\"{between(text, "\" into \"", "\"")}\""))
}

fn Audit.boarder(self, name: Str) -> edit Boarder {
  @boarders.get(name) else panic("{name} isn't in the house")
}

fn Audit.read_line(edit self, line: Str) {
  if not @goodbyes_due.is_empty() {
    expect line == @goodbyes_due.remove(0)
    return
  }

  expect not (line.contains(" calls after ") or line.contains(" watches "))
  if line == "=== The books ===" {
    @part = :books
  } else if line.starts_with("=== Day ") {
    @part = if line.contains("overheard") { :chatter } else { :morning }
    if @part == :morning { @day += 1 }
  } else if line.starts_with("--- ") {
    @part = :pickup
    @subject = between(line, "comes for ", ",")
    @recital = []
    @missed = []
    @points = 100
  } else if line == "Overnight" {
    @part = :night
  } else if line.contains(", leaves ") {
    @part = :arrival
    @arrival = [line]
  } else if line.is_empty() {
    if @part == :arrival { @admit() }
  } else if line.contains("phones to book") {
    @read_call(line)
  } else {
    match @part {
      :morning => @read_morning(line)
      :arrival => @arrival.push(line)
      :books => @read_books(line)
      :chatter => @read_chatter(line)
      :pickup => @read_pickup(line)
      :night => {
        name = line.trim().cut(' ').0
        expect @boarder(name).knows.has(first_quote(line))
        @boarder(name).knows.retain(known => known != first_quote(line))
      }
    }
  }
}

fn Audit.read_call(edit self, line: Str) {
  name = between(line, "to book ", " ")
  expect not (@put_off.has(name) or @promised.has(name) or @boarders.has(name))
  dates = between(line, " in for ", ".")
  @promised[name] = (number_between(dates, "days ", " "), number_between(dates, " to ", "."))
}

fn Audit.admit(edit self) {
  sayings = @arrival.filter(line => line.starts_with("    \""))
  home = sayings.map(line => first_quote(line))
  story = @arrival.map(line => copy line.trim()).join(" ")
  name = between(story, ", leaves ", " ")
  leaves = number_between(story, "until day ", ".")
  expect not @boarders.has(name) and 7 <= leaves - @day + 1 <= 14
  expect @day == 1 or @promised.swap_remove(name) == (@day, leaves)
  @boarders[name] = Boarder {
    arrived: @day,
    leaves,
    sore_words: between(story, "Can't abide ", ".")
      .words()
      .filter(word => word != "or")
      .map(word => first_quote(word)[0]),
    wish: story.cut_text("Would love").1.map(rest => first_quote(rest)[0]),
    home,
    knows: home,
    catchphrase: sayings[0].trim(),
  }

  @part = :morning
}

fn Audit.read_morning(edit self, line: Str) {
  cells = line.words().list()
  if line.starts_with("Reputation ") {
    expect line.starts_with("Reputation {@reputation / 10}.{@reputation % 10} stars")
    expect number_between(line, "£", ",") == @takings
    expect @promised.all((_, dates) => dates.0 > @day)
    expect @boarders.all((_, boarder) => boarder.leaves >= @day)
  } else if cells is [_, "parlor" | "kitchen" | "attic", name, ..] and name != "-" {
    admired =
      @boarders.keys().filter(other => cells[3..].any(cell => cell.trim_suffix("!") == other))
    edit boarder = @boarder(name)
    boarder.cage = cells[0]
    boarder.room = cells[1]
    boarder.is_covered = cells.has("covered")
    boarder.is_quiet = cells.has("SULKING") or cells.has("bell")
    boarder.admired = admired
    boarder.idols = cells.filter_map(cell => cell.strip_suffix("!")).map(idol => copy idol)
    strays = Set.of(boarder.knows.filter(known => not boarder.home.has(known)))
    expect cells[if cells[3] == "TONIGHT" { 5 } else { 6 }] == "{strays.size}"
  } else if cells is [name, "is", "in", "cage", ..] {
    @subject = name
    @boarder(name).coax = none
  } else if line.starts_with("  ") and not @subject.is_empty() {
    @read_preview(line)
  }
}

// Reads the lines about a bird's lesson and its strays, and checks what they say of its owner.
fn Audit.read_preview(edit self, line: Str) {
  edit boarder = @boarder(@subject)
  if line.starts_with("  Today's lesson: ") {
    boarder.lesson = first_quote(line)
  } else if line.starts_with("  It will turn ") {
    (stray, turned) = stray_and_result(line)
    expect boarder.knows.has(stray) and not boarder.home.has(stray) and turned != stray
    expect turned == joined(stray, boarder.lesson)
    boarder.coax = (stray, turned)
  } else if line.starts_with("  #") and line.contains(". \"") {
    view = boarder.view_of(first_quote(line))
    expect line.ends_with(" (offends)") == view.starts_with("turn purple")
    expect line.ends_with(" (wished for)") == (view == "love it")
  } else if line.contains(" would ") and not line.contains(". \"") and line.ends_with(".") {
    expect line.ends_with(" would {boarder.view_of(boarder.coax?.1 else boarder.lesson)}.")
  }
}

// They join at the stray's earliest word, other than its first, that the lesson has before its
// last.
fn joined(stray: Words, lesson: Words) -> Words? {
  for at in 1..stray.size {
    enter = lesson[..lesson.size - 1].find(stray[at]) else continue
    return stray[..at] + lesson[enter..]
  }

  none
}

// How the owner would take the phrase, if there were no other stray.
fn Boarder.view_of(self, said: Words) -> Text {
  if @home.has(said) { return "know it from home" }
  for word in said.flat_map(whole => whole.split_in(ascii_set("-'")).map(part => copy part)) {
    if @sore_words.has(word) { return "turn purple at \"{word}\"" }
  }

  if @wish is some(word) and is_heard_in(said, word) { "love it" } else { "count it as a stray" }
}

fn Boarder.is_awake_in(self, room: Str) -> Bool { @room == room and not @is_covered }

fn Boarder.has_word(self, word: Str) -> Bool {
  @could_hear.has(word) or @home.any(own => own.has(word))
}

fn Boarder.check_says(self, said: Words) {
  for word in said { expect @has_word(word) }
  expect @knows.has(said)
}

// Whether the phrase begins as one that the bird knows, and ends as another, with this word in
// both.
fn Boarder.could_splice(self, said: Words, joint: Str) -> Bool {
  for at, word in said {
    begins = @knows.any(known => known.first_items(at + 1) == said[..at + 1])
    ends = @knows.any(known => known.last_items(said.size - at) == said[at..])
    if word == joint and begins and ends { return true }
  }

  false
}

fn Audit.read_chatter(edit self, line: Str) {
  if line.strip_prefix("In the ") is some(room) { @room = room }
  if not line.starts_with(" ") or not line.contains(": \"") { return }

  speaker = line[4..].cut(':').0
  said = first_quote(line)
  is_bird = speaker != "The radio" and not speaker.starts_with("You, to ")
  if is_bird {
    if line.contains("newly spliced at") {
      expect @boarder(speaker).could_splice(said, between(line, "spliced at \"", "\""))
      @boarder(speaker).knows.push(said)
      @splices += 1
    }

    expect @boarder(speaker).is_awake_in(@room)
    expect line.starts_with("  *") == not @boarder(speaker).home.has(said)
    @boarder(speaker).check_says(said)
  }

  aside = line.cut_text("\" (").1 else ""
  for name in @boarders.keys() {
    edit listener = @boarder(name)
    if not listener.is_awake_in(@room) { expect not aside.contains(name) }
    if listener.is_awake_in(@room) and name != speaker { listener.could_hear.extend(said) }
    earns_peanut = aside.contains("{name} earns a peanut")
    if speaker == "You, to {name}" and listener.coax.take() is some((stray, turned)) {
      expect said == listener.lesson and not aside.contains("{name} COPIES")
      expect stray_and_result(between(aside, "{name} turns ", ";")) == (stray, turned)
      expect earns_peanut == (listener.view_of(turned) is "love it" | "know it from home")
      listener.knows.retain(known => known != stray)
      listener.knows.push(turned)
      @coaxes += 1
      if earns_peanut { @coax_peanuts += 1 }
    } else {
      expect not aside.contains("{name} turns")
      if earns_peanut { listener.knows.push(said) }
    }

    if aside.contains("{name} COPIES") {
      expect not is_bird or listener.idols.has(speaker)
      listener.knows.push(said)
      @copies += 1
    }
  }
}

fn Audit.read_pickup(edit self, line: Str) {
  if line.starts_with("    {@subject}: ") {
    @boarder(@subject).check_says(first_quote(line))
    @recital.push(first_quote(line))
  } else if line.starts_with("        ") {
    @read_reaction(line)
  } else if line.contains("waits in vain") {
    @missed.push(first_quote(line))
    @points -= 20
  } else if line.contains(" pays ") {
    @read_bill(line)
  }
}

// An owner hears a whole word, or a whole part of one between hyphens or apostrophes.
fn is_heard_in(said: Words, word: Str) -> Bool {
  " {said.join(" ")} ".replace("-", " ").replace("'", " ").contains(" {word} ")
}

fn Audit.read_reaction(edit self, line: Str) {
  said = @recital.last() else panic("an owner reacted before the bird spoke")
  boarder = @boarder(@subject)
  is_pleased = ["beams", "nods", "mouths", "tear"].any(sign => line.contains(sign))
  expect is_pleased == boarder.home.has(said)
  if is_pleased { return }

  is_rude = boarder.sore_words.any(word => is_heard_in(said, word))
  is_wished_for = not is_rude and boarder.wish is some(word) and is_heard_in(said, word)
  expect line.contains("turns purple") == is_rude and line.contains("claps") == is_wished_for
  if is_rude {
    expect is_heard_in(said, first_quote(line)[0]) and boarder.sore_words.has(first_quote(line)[0])
    @points -= 35
  } else if is_wished_for {
    @boarder(@subject).wish = none
    @wishes += 1
    @points += 25
  } else {
    @points -= 15
  }
}

fn Audit.read_bill(edit self, line: Str) {
  boarder = @boarders.swap_remove(@subject) else panic("{@subject} isn't in the house")
  expect @day == boarder.leaves
  expect @missed == boarder.home.filter(own => not @recital.has(own))
  if @missed.is_empty() and @recital.size == boarder.home.size {
    expect line.starts_with("  5 stars.") and line.contains("tips £40 ")
  }

  stars = 1 + [30, 55, 80, 100].count(needed => @points >= needed)
  fee = 3 * (@day - boarder.arrived + 1)
  tip = max(@points, 0) * 40 / 100
  expect line.starts_with("  {stars} star") and line.contains("pays £{fee}, tips £{tip} ")
  expect line.ends_with(if stars <= 2 { "won't be back." } else { "would book again." })
  if stars <= 2 { @put_off.add(@subject) }
  gap = 10 * stars - @reputation
  third = (F64(gap) / 3.0).round().to_int() else panic("it's small")
  @reputation += if third == 0 { gap.sign() } else { third }
  @takings += fee + tip
  @bills.push(" {"*".repeat(stars)} £{fee} £{tip}")
  @pickups += 1
  @await_goodbyes(boarder)
}

fn Audit.await_goodbyes(edit self, idol: Boarder) {
  for name in @boarders.keys().sorted_by(name => @boarders[name].cage[..]) {
    bird = @boarders[name]
    if bird.leaves == @day or not bird.is_awake_in(idol.room) or not bird.admired.has(@subject) {
      continue
    }

    if not bird.is_quiet and idol.home[0].all(word => bird.has_word(word)) {
      @goodbyes_due.push("    {name} calls after {@subject}: {idol.catchphrase}")
      @calls += 1
    } else {
      @goodbyes_due.push("    {name} watches {@subject} go.")
      if bird.is_quiet { @quiet_watches += 1 } else { @wordless_watches += 1 }
    }
  }
}

fn Audit.read_books(edit self, line: Str) {
  if line.starts_with("Takings") {
    expect number_between(line, "£", ".") == @takings and @bills.is_empty()
  } else if line.contains("£") {
    expect line.words().list().join(" ").ends_with(@bills.remove(0))
  }
}
