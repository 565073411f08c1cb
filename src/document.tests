// Compares the editor with a slow, plain model, from the CSV and the typed text to what's listed.
import random
import ./answers { items_between }
import ./app { App }
import ./checklist
import ./network_file
import ./network_file { BadList }
import ./samples { pick }
import ./summary
import ./wording

type Junction = Int where 0 <= it < 5
type Link { from: Size, to: Size, is_valve: Bool, is_shut: Bool, street: Size }
type SmallLink { from: Junction, to: Junction, is_valve: Bool, is_shut: Bool, is_uphill: Bool }

type Instruction =
  | shut(u8)
  | open(u8)
  | move_both(u8, u8, Bool)
  | cut(u8)
  | close_up(u8)
  | flush(u8)
  | check(u8, Bool)
  | check_dry(u8)
  | misspell(u8)
  | remark(u8, Bool)
  | wait

table Joint | text: Str {
  full_stop | ". "
  semicolon | "; "
  comma     | ", "
  then      | ", then "
  plus      | " and "
  timed     | ". At 9:05 "
  then_at   | ", then at 23:59, "
}

type Typed =
  | step(Instruction, List<(Joint, Instruction)>)
  | numbered(Instruction)
  | heading
  | next_day
  | blank

// A street's time without supply, by the numbers of the steps.
type Loss { off_at: Size, back_at: Size?, is_whole: Bool }

type Model {
  links: List<Link>,
  sources: List<Size>,
  shut: List<Bool>,
  step_count: Size = 0,
  losses: Map<Size, Loss> = Map(),
  // Each open pipe, with the step at which it became open.
  open_since: Map<Size, Size> = Map(),
  // The day's last time so far, as it was typed.
  time: Text? = none,
  // The latest line's flags, as far as `gist` keeps them.
  flags: List<Text> = [],
  // The links that the latest line names, in order, and those that it cuts or operates.
  named: List<Size> = [],
  worked_on: List<Size> = [],
  // The pipes that were wet when it named them.
  named_wet: List<Size> = [],
  // Its notes on what its cuts rely on.
  isolations: List<Text> = [],
}

fn Model.new(take links: List<Link>, take sources: List<Size>) -> Model {
  Model { shut: links.map(link => link.is_valve and link.is_shut), links, sources }
}

// The first four links make a chain, so that every pipe could get water.
fn village(links: [SmallLink], sources: (Junction, Junction)) -> Model {
  var all = links.first_items(9).filter(link => link.from != link.to).map(link => Link {
    from: link.from,
    to: link.to,
    is_valve: link.is_valve,
    is_shut: link.is_shut,
    street: if link.is_uphill { 1 } else { 0 },
  })

  for at, edit link in all {
    if at < 4 { (link.from, link.to) = (at, at + 1) }
  }

  for at in min(all.size, 4)..4 {
    all.push(Link { from: at, to: at + 1, is_valve: at % 2 == 0, is_shut: false, street: 0 })
  }

  Model(all, [sources.0, sources.1])
}

// Long branches with a few rings, so that one valve often matters and two sometimes do.
fn town(edit rng: random.Rng) -> Model {
  junctions = 10 + rng.below(50)
  var ends = List.filled_by(junctions - 1, at => (at + 1, max(at - rng.below(5), 0)))
  for _ in 0..rng.below(8) {
    from = 1 + rng.below(junctions - 1)
    ends.push((from, rng.below(from)))
  }

  rng.shuffle(edit ends)
  links = ends.map(((a, b)) => {
    (from, to) = if rng.below(2) == 0 { (a, b) } else { (b, a) }
    Link { from, to, is_valve: rng.below(2) == 0, is_shut: rng.below(12) == 0, street: a / 4 }
  })

  Model(links, List.filled_by(1 + rng.below(3), _ => Size(rng.below(junctions))))
}

fn some_instruction(edit rng: random.Rng) -> Instruction {
  (choice, other, shuts) = (u8(rng.below(256)), u8(rng.below(256)), rng.below(2) == 0)
  match rng.below(19) {
    0..=2 => :shut(choice)
    3..=6 => :open(choice)
    7 => :move_both(choice, other, shuts)
    8..=10 => :cut(choice)
    11 => :flush(choice)
    12 => :check(choice, shuts)
    13 => :misspell(choice)
    14 => :remark(choice, shuts)
    15..=16 => :close_up(choice)
    17 => :check_dry(choice)
    else => :wait
  }
}

fn some_line(edit rng: random.Rng) -> Typed {
  match rng.below(10) {
    0 => if rng.below(2) == 0 { :heading } else { :next_day }
    1 => :blank
    2 => :numbered(some_instruction(edit rng))
    else => :step(
      some_instruction(edit rng),
      List.filled_by(
        rng.below(4),
        _ => (Joint.all[rng.below(Joint.all.size)], some_instruction(edit rng)),
      ),
    )
  }
}

fn Model.name(self, at: Size) -> Text {
  if @links[at].is_valve { "V{at}" } else { "P{at}" }
}

// Every second name starts with the one before it.
fn street_name(street: Size, is_whole: Bool = true) -> Text {
  name = "Road {Char(u8('A' + street / 2))}{if street % 2 == 1 { " East" } else { "" }}"
  if is_whole { name } else { "{name} (part)" }
}

fn position_name(is_shut: Bool) -> Text {
  if is_shut { "shut" } else { "open" }
}

fn Model.csv(self) -> Text {
  var csv = "kind,name,from,to,normal,street\n"
  for source in @sources { csv.add("source,Tower,J{source},,,\n") }
  for at, link in @links {
    kind = if link.is_valve { "valve" } else { "pipe" }
    normal = position_name(@shut[at])
    csv.add("{kind},{@name(at)},J{link.from},J{link.to},{normal},{street_name(link.street)}\n")
  }

  csv
}

fn Model.links_where(self, is_wanted: fn(Size) -> Bool) -> List<Size> {
  List.filled_by(@links.size, at => Size(at)).filter(at => is_wanted(at))
}

fn Model.valves(self) -> List<Size> { @links_where(at => @links[at].is_valve) }

fn Model.pipes(self) -> List<Size> { @links_where(at => not @links[at].is_valve) }

fn Model.wet_pipes(self) -> List<Size> {
  wet = @spread(@sources, at => not @shut[at])
  @pipes().filter(pipe => wet.has(@links[pipe].from))
}

// Spreads out from these junctions one link at a time, until it gets no further.
fn Model.spread(self, start: [Size], may_use: fn(Size) -> Bool) -> Set<Size> {
  var reached = Set.of(start), before = 0
  while reached.size > before {
    before = reached.size
    for at, link in @links {
      if may_use(at) and reached.has(link.from) != reached.has(link.to) {
        reached.extend([link.from, link.to])
      }
    }
  }

  reached
}

// The shut valves on the edge of the pipe's stretch that water could reach without passing through
// it.
fn Model.isolating_valves(self, pipe: Size) -> List<Size> {
  stretch = @spread([@links[pipe].from], at => not @shut[at])
  outside = @spread(@sources, at => not stretch.has_any(@ends(at)))
  @valves().filter(at => @shut[at] and stretch.has_any(@ends(at)) and outside.has_any(@ends(at)))
}

fn Model.ends(self, link: Size) -> Set<Size> { Set.of([@links[link].from, @links[link].to]) }

// Returns each street that has lost supply, and whether all of it is dry.
fn Model.outages(self) -> Map<Size, Bool> {
  wet = @wet_pipes()
  lost = Model(copy @links, copy @sources).wet_pipes().filter(pipe => not wet.has(pipe))
  streets = lost.map(pipe => @links[pipe].street)
  Map.of(streets, street => (street, wet.all(pipe => @links[pipe].street != street)))
}

fn Model.move(edit self, valve: Size, shuts: Bool) {
  was_wet = @wet_pipes()
  @shut[valve] = shuts
  wet = @wet_pipes()
  for pipe, since in @open_since {
    if wet.has(pipe) and not was_wet.has(pipe) {
      @flags.push_unique("Opening V{valve} lets water into P{pipe}, open since step {since}.")
    }
  }

  @work_on(valve)
  (outages, step) = (@outages(), @step_count)
  for street, is_whole in outages {
    edit loss = @losses.get_or_insert(street, Loss { off_at: step, back_at: none, is_whole })
    (loss.back_at, loss.is_whole) = (none, loss.is_whole or is_whole)
  }

  for street in @losses.keys() {
    if not outages.has(street) and @losses[street].back_at is none {
      @losses[street].back_at = step
    }
  }
}

fn Model.mention(edit self, link: Size) -> Text {
  @named.push_unique(link)
  if @wet_pipes().has(link) { @named_wet.push(link) }
  @name(link)
}

fn Model.work_on(edit self, link: Size) {
  @named.push_unique(link)
  @worked_on.push(link)
}

// The latest line's notes on what it names and leaves alone.
fn Model.reminders(self) -> List<Text> {
  alone = @named.filter(link => not @worked_on.has(link))
  valves = alone.filter(link => @links[link].is_valve)
  [
    ("LIVE, do not open up", alone.filter(link => @named_wet.has(link))),
    ("Stays shut", valves.filter(valve => @shut[valve])),
    ("Stays open", valves.filter(valve => not @shut[valve])),
  ]
    .filter(((_, links)) => links.size > 0)
    .map(((lead, links)) => "{lead}: {links.map(link => @name(link)).join(", ")}")
}

// Carries out the instruction, and returns its words.
fn Model.perform(edit self, instruction: Instruction) -> Text {
  (valves, pipes) = (@valves(), @pipes())
  match instruction {
    :shut(choice) | :open(choice) if valves.size > 0 => {
      @move(pick(valves, choice), instruction is :shut(_))
      "{if instruction is :shut(_) { "Close" } else { "Open" }} valve v{pick(valves, choice)}"
    }
    :move_both(first, second, shuts) if valves.size > 0 => {
      for choice in [first, second] { @move(pick(valves, choice), shuts) }
      ending = if first % 2 == 0 { "slowly" } else { "at 12:15" }
      "{position_name(shuts)} V{pick(valves, first)} and V{pick(valves, second)} {ending}"
    }
    :cut(choice) if pipes.size > 0 => {
      pipe = pick(pipes, choice)
      if @wet_pipes().has(pipe) { @flags.push_unique("P{pipe} is still") }
      if not @wet_pipes().has(pipe) and not @worked_on.has(pipe) {
        names = @isolating_valves(pipe).map(valve => @name(valve))
        @isolations.push("P{pipe} isolated by: {names.join(", ")}")
      }

      if not @open_since.has(pipe) { @open_since[pipe] = @step_count }
      @work_on(pipe)
      "Cut into P{pipe}"
    }
    :close_up(choice) if pipes.size > 0 => {
      // It's usually a pipe that's open.
      pipe =
        pick(if choice < 200 and @open_since.size > 0 { @open_since.keys() } else { pipes }, choice)
      if not @open_since.has(pipe) { @flags.push_unique("P{pipe} isn't open") }
      @open_since.retain((open, _) => open != pipe)
      "Close up {@mention(pipe)}"
    }
    :flush(choice) if pipes.size > 0 => "flush {@mention(pick(pipes, choice))}"
    :check(choice, is_shut) if valves.size > 0 => {
      (valve, position) = (pick(valves, choice), position_name(is_shut))
      if @shut[valve] != is_shut { @flags.push_unique("V{valve} isn't {position}") }
      "check that {@mention(valve)} is {position}"
    }
    :check_dry(choice) if pipes.size > 0 => {
      pipe = pick(pipes, choice)
      if @wet_pipes().has(pipe) { @flags.push_unique("P{pipe} is still") }
      "make sure {@mention(pipe)} is isolated"
    }
    :misspell(choice) => {
      @flags.push_unique("\"V{choice % 9}00\" isn't a")
      "Shut V{choice % 9}00"
    }
    :remark(choice, shuts) if valves.size > 0 => {
      @flags.push_unique("V{pick(valves, choice)} doesn't count")
      "{if shuts { "Close" } else { "Open" }} the {@mention(pick(valves, choice))} cover"
    }
    else => "Wait 10 minutes"
  }
}

const heading_text = "Shut V1 and cut P0"
const next_day_text = "Next day, Friday"

// Carries out the line, and returns its text.
fn Model.follow(edit self, line: Typed) -> Text {
  (@flags, @named, @worked_on, @named_wet, @isolations) = ([], [], [], [], [])
  if line is :step(..) | :numbered(_) { @step_count += 1 }
  typed = match line {
    :heading => "# {heading_text}"
    :next_day => {
      @time = none
      "# {next_day_text}"
    }
    :blank => " "
    :numbered(instruction) => " 7) {@perform(instruction)}."
    :step(first, others) => {
      var text = @perform(first)
      for (joint, next) in others.first_items(3) { text.add("{joint.text}{@perform(next)}") }
      text
    }
  }

  @flags = gist(@compare_times(typed)) + @flags
  typed
}

// Only a time has a colon in it, and times of one length sort as text does.
fn Model.compare_times(edit self, line: Str) -> List<Text> {
  var flags = List<Text>()
  for word in line.words().filter(word => word.has(':')) {
    time = word.trim_chars(ascii_set(",;."))
    if @time is some(before) and time.pad_start(5, '0') < before.pad_start(5, '0') {
      flags.push("{time} is earlier")
    }

    @time = time
  }

  flags
}

// The first three words of each flag, which say what it's about, or all of one about letting water
// in.
fn gist(flags: [Text]) -> List<Text> {
  var gists = List<Text>()
  for flag in flags {
    words = flag.words().list()
    gists.push_unique(words[..if words[0] == "Opening" { 10 } else { 3 }].join(" "))
  }

  gists
}

fn listed(document: Document, title: Str) -> List<Text> {
  summary.at_caret(document, 99)
    .filter(section => section.title == title)
    .flat_map(section => section.items)
}

fn Model.check_caret_line(self, document: Document) {
  flags = document.procedure.flags.filter(flag => flag.line == document.caret_line)
  (network, lines) = (document.network.value, document.procedure.lines)
  expect gist(flags.map(flag => wording.problem(network, lines, flag.problem))) == @flags

  for (title, was_shut, is_shut) in [
    ("Valves shut", false, true),
    ("Valves opened", true, false),
    ("Shut as normal", true, true),
  ] {
    valves = @valves().filter(at => @links[at].is_shut == was_shut and @shut[at] == is_shut)
    expect listed(document, title) == valves.map(at => @name(at))
  }

  expect listed(document, "Pipes open") == @open_names()
  wet = @wet_pipes()
  expect listed(document, "Pipes connected") == wet.map(at => @name(at))
  expect listed(document, "Pipes isolated")
    == @pipes().filter(at => not wet.has(at)).map(at => @name(at))
  expect listed(document, "Streets without supply").sorted()
    == @outages().map((street, is_whole) => street_name(street, is_whole)).sorted()
}

// Returns a printed step's notes from the first reminder on, without a heading that follows them.
fn reminders_in(step: Str) -> List<Text> {
  notes = step
    .cut_text(" {heading_text}").0
    .cut_text(" {next_day_text}").0
    .split_text(" - ")
    .map(note => Text(note))
  first = notes.find_where(
    note => note.starts_with("LIVE") or note.starts_with("Stays") or note.contains("isolated by")
  )
  copy notes[first else notes.size..]
}

fn Model.check_sheet(self, sheet: Str, steps: [Model]) {
  streets = @losses.map((street, loss) => {
    ending = if loss.back_at is some(step) { "back at step {step}" } else { "STILL OFF at the end" }
    "{street_name(street, loss.is_whole)}: off at step {loss.off_at}, {ending}"
  })

  expect items_between(sheet, "\nAFFECTED STREETS", "\nSTEPS").sorted() == streets.sorted()

  printed = items_between(sheet, "\nSTEPS", "\nVALVES")
  expect printed.map(step => gist(step.split_text("!!").list()[1..].map(flag => Text(flag))))
    == steps.map(step => step.flags)
  expect printed.map(step => reminders_in(step))
    == steps.map(step => step.reminders() + step.isolations)
  flagged = steps.filter(step => not step.flags.is_empty()).map(step => "{step.step_count}")
  expect sheet.contains("DO NOT ISSUE") == not flagged.is_empty()
  expect sheet.words().list().join(" ").contains("Flagged steps: {flagged.join(", ")}.")
    == not flagged.is_empty()

  warning = sheet.cut_text("!! Left open at the end: ").1 else ""
  expect warning.cut_text(".\n\nAFFECTED").0.words().list().join(" ") == @open_names().join(", ")

  left_out = @left_out().map(at => {
    (normal, place) = (position_name(not @shut[at]), street_name(@links[at].street))
    "  V{at} {position_name(@shut[at])}, normally {normal}: {place}\n"
  })

  expect sheet.cut_text("VALVES LEFT OUT OF NORMAL POSITION\n").1
    == if left_out.is_empty() { "  None\n" } else { left_out.join("") }
}

fn Model.left_out(self) -> List<Size> { @valves().filter(at => @shut[at] != @links[at].is_shut) }

fn Model.open_names(self) -> List<Text> { @open_since.keys().map(pipe => @name(pipe)) }

// Returns each open valve's ends that nothing else meets.
fn Model.loose_ends(self) -> List<(Size, Size)> {
  ends = @sources + @links.flat_map(link => [link.from, link.to])
  @valves()
    .filter(at => not @shut[at])
    .flat_map(at => [(at, @links[at].from), (at, @links[at].to)])
    .filter(((_, junction)) => ends.count(end => end == junction) == 1)
}

// Checks that the list is refused for each loose end in turn, and lays a pipe there.
fn Model.mended(self) -> Model {
  var links = copy @links
  for (valve, junction) in @loose_ends() {
    reason = "V{valve} is normally open, but no other pipe, valve or source meets it at J{junction}"
    expect network_file.parse(Model(copy links, copy @sources).csv()) fails BadList {
      line: 2 + @sources.size + valve,
      reason,
    }

    street = links[valve].street
    links.push(Link { from: junction, to: 100 + junction, is_valve: false, is_shut: false, street })
  }

  Model(links, copy @sources)
}

fn compare(drawn: Model, lines: [Typed]) {
  normal = drawn.mended()
  var model = copy normal, history = List<Model>(), typed = List<Text>()
  for line in lines {
    typed.push(model.follow(line))
    history.push(model)
  }

  var document = Document.new(network_file.parse(normal.csv()), typed.join("\n"))
  var steps = List<Model>()
  for line, now in history {
    document.go_to_line(line)
    now.check_caret_line(document)
    if now.step_count > steps.size { steps.push(now) }
  }

  expect summary.at_end(document, 99).map(section => section.items)
    == [model.left_out().map(at => "V{at} {position_name(model.shut[at])}"), model.open_names()]
  model.check_sheet(checklist.write(document.network.value, document.procedure.value, "job"), steps)

  // The draft adds a step for each open pipe and each valve that's left out, and none is flagged.
  var app = App.new(copy document, "job")
  app.draft_reopening()
  finished = app.document.procedure.value
  expect app.document.text.starts_with(document.text)
  expect finished.entries.size
    == document.procedure.entries.size + model.open_since.size + model.left_out().size
  drafted = finished.lines[document.procedure.lines.size..].filter(line => line.kind is :step(_))
  expect drafted[..model.open_since.size].map(line => line.body)
    == model.open_names().map(name => "Close up {name}.")
  expect finished.left_open == []
  expect finished.left_out == [] and finished.flags == document.procedure.flags
}

test "the editor agrees with a plain model at every line" (
  links: List<SmallLink>,
  sources: (Junction, Junction),
  lines: List<Typed>,
) {
  compare(village(links, sources), lines.first_items(10))
}

// Generated lists are short, so this one draws its own.
test "it agrees on a town of up to 59 junctions, too" (seed: u64) {
  set_time_limit(120s)
  var rng = random.new(seed)
  compare(town(edit rng), List.filled_by(rng.below(25), _ => some_line(edit rng)))
}
