// Compares the editor with a slow, plain model, from the CSV and the typed text to what's listed.
import ./checklist
import ./network_file
import ./summary

type Junction = Int where 0 <= it < 5
type Link { from: Junction, to: Junction, is_valve: Bool, is_shut: Bool, is_uphill: Bool }
type Step = shut(u8) | open(u8) | cut(u8) | misspell(u8) | remark(u8, Bool) | wait

type Model { links: List<Link>, sources: List<Junction>, shut: List<Bool> }

// The first four links make a chain, so that every pipe could get water.
fn Model.new(links: [Link], sources: [Junction]) -> Model {
  var all = links.first_items(9).filter(link => link.from != link.to)
  for at, edit link in all {
    if at < 4 { (link.from, link.to) = (at, at + 1) }
  }

  for at in min(all.size, 4)..4 {
    all.push(Link { from: at, to: at + 1, is_valve: at % 2 == 0, is_shut: false, is_uphill: false })
  }

  Model { shut: all.map(link => link.is_valve and link.is_shut), links: all, sources }
}

fn Model.name(self, at: Size) -> Text {
  if @links[at].is_valve { "V{at}" } else { "P{at}" }
}

fn Model.street(self, at: Size) -> Text {
  if @links[at].is_uphill { "Hill Road" } else { "Low Road" }
}

fn Model.csv(self) -> Text {
  var csv = "kind,name,from,to,normal,street\n"
  for source in @sources { csv.add("source,Tower,J{source},,,\n") }
  for at, link in @links {
    kind = if link.is_valve { "valve" } else { "pipe" }
    normal = if @shut[at] { "shut" } else { "open" }
    csv.add("{kind},{@name(at)},J{link.from},J{link.to},{normal},{@street(at)}\n")
  }

  csv
}

fn Model.has_water(self, pipe: Size) -> Bool {
  var wet = Set.of(@sources)
  for _ in 0..5 {
    for at, link in @links {
      if not @shut[at] and (wet.has(link.from) or wet.has(link.to)) {
        wet.extend([link.from, link.to])
      }
    }
  }

  wet.has(@links[pipe].from)
}

fn Model.links_where(self, is_wanted: fn(Size) -> Bool) -> List<Size> {
  List.filled_by(@links.size, at => Size(at)).filter(at => is_wanted(at))
}

// Takes the step, and returns its sentence and whether it deserves a flag.
fn Model.perform(edit self, step: Step) -> (Text, Bool) {
  valves = @links_where(at => @links[at].is_valve)
  pipes = @links_where(at => not @links[at].is_valve)
  match step {
    :shut(pick) | :open(pick) if valves.size > 0 => {
      valve = valves[pick % valves.size]
      @shut[valve] = step is :shut(_)
      ("{if @shut[valve] { "Close" } else { "Open" }} valve v{valve}.", false)
    }
    :cut(pick) if pipes.size > 0 =>
      ("Cut into P{pipes[pick % pipes.size]}", @has_water(pipes[pick % pipes.size]))
    :misspell(pick) => ("Shut V{pick % 9}0", true)
    :remark(pick, shuts) if valves.size > 0 =>
      ("{if shuts { "Close" } else { "Open" }} the V{valves[pick % valves.size]} cover.", true)
    else => ("Wait 10 minutes", false)
  }
}

fn listed(document: Document, title: Str) -> List<Text> {
  summary.at_caret(document, 99)
    .filter(section => section.title == title)
    .flat_map(section => section.items)
}

test "the editor agrees with a plain model at every line" (
  links: List<Link>,
  sources: (Junction, Junction),
  steps: List<Step>,
) {
  normal = Model(links, [sources.0, sources.1])
  var model = copy normal, history = List<Model>(), lines = List<(Text, Bool)>()
  for step in steps.first_items(10) {
    lines.push(model.perform(step))
    history.push(model)
  }

  var document =
    Document.new(network_file.parse(normal.csv()), lines.map(line => line.0).join("\n"))
  var affected = Set<Text>()
  for line, now in history {
    document.go_to_line(line)
    expect document.procedure.flags.any(flag => flag.line == line) == lines[line].1
    expect (listed(document, "Valves shut") + listed(document, "Shut as normal")).sorted()
      == now.links_where(at => now.shut[at]).map(at => now.name(at))

    dry = now.links_where(at => not now.links[at].is_valve and not now.has_water(at))
    expect listed(document, "Pipes isolated") == dry.map(at => now.name(at))
    lost = Set.of(dry.filter(at => normal.has_water(at)).map(at => now.street(at)))
    expect Set.of(
      listed(document, "Streets without supply").map(street => Text(street.trim_suffix(" (part)")))
    ) == lost
    affected.add_all(lost)
  }

  left_out = model
    .links_where(at => model.shut[at] != normal.shut[at])
    .map(at => "V{at} {if model.shut[at] { "shut" } else { "open" }}")
  expect summary.at_end(document, 99).items == left_out

  sheet = checklist.write(document.network.value, document.procedure.value, "job")
  expect left_out.all(valve => sheet.contains("{valve}, normally"))
  expect sheet.contains("DO NOT ISSUE") == lines.any(line => line.1)
  for street in ["Hill Road", "Low Road"] {
    expect sheet.contains("[ ] {street}") == affected.has(street)
  }
}
