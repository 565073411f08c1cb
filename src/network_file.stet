// Reads the planner's list of pipes, valves and sources, which is a CSV file.
import csv
import system
import unicode
import ./network { Network, Pipe, Position, Source, Valve, has_digit }
import ./supply

const columns = ["kind", "name", "from", "to", "normal", "street"]

pub data BadList { line: Size?, reason: Text }

pub BadList is Shown {
  fn text(self) -> LogLine {
    reason = system.unquoted_line(@reason)
    if @line is some(line) { "line {line}: {reason}" } else { "{reason}" }
  }
}

type Row { line: Size, kind: Text, name: Text, from: Text, to: Text, normal: Text, street: Text }

fn Row.refusal(self, reason: Str) -> BadList { BadList { line: @line, reason } }

type Loader { network: Network = Network.new(), junctions: Map<Text, Size> = Map() }

// Whether a source, a pipe or a valve other than this one meets the junction.
spec fn is_met(network: Network, junction: Size, valve: Int) -> Bool {
  (any source in network.sources { source.junction == junction })
    or (any pipe in network.pipes { pipe.from == junction or pipe.to == junction })
    or any at, other in network.valves {
      at != valve and (other.from == junction or other.to == junction)
    }
}

spec fn open_valves_lead_somewhere(network: Network) -> Bool {
  every at, valve in network.valves {
    if valve.normal == :open {
      is_met(network, valve.from, at) and is_met(network, valve.to, at)
    }
  }
}

pub fn parse(text: Str) -> Network {
  // There's a source, and each one's water has somewhere to go.
  claim if succeeds {
    result.sources.size > 0
      and every source in result.sources { result.exits[source.junction].size > 0 }
  }

  claim if succeeds { open_valves_lead_somewhere(result) }

  var loader = Loader {}
  rows = read_rows(text)
  for row in rows {
    match row.kind {
      "source" => loader.add_source(row)
      "pipe" => loader.add_pipe(row)
      "valve" => loader.add_valve(row)
      else => fail row.refusal("the kind has to be source, pipe or valve")
    }
  }

  // With no source, every pipe would look safe to open up.
  if loader.network.sources.is_empty() { fail BadList { line: none, reason: "there's no source" } }
  check_connected(loader.network, rows.filter(row => row.kind == "pipe"))
  check_sources(loader.network, rows.filter(row => row.kind == "source"))
  check_valves(loader.network, rows.filter(row => row.kind == "valve"))
  loader.network
}

// A misspelled junction can leave a pipe joined to nothing, and then it too would look safe.
fn check_connected(network: Network, pipe_rows: [Row]) {
  all_open = supply.find(network, List.filled(network.valves.size, Position.open))
  for pipe, row in pipe_rows {
    if not all_open.reaches(network.pipes[pipe]) {
      fail row.refusal("{row.name} has no route to a source, even with every valve open")
    }
  }
}

// If a source is joined to nothing, the pipes that it really feeds can look safe.
fn check_sources(network: Network, source_rows: [Row]) {
  claim if succeeds {
    every source in network.sources { network.exits[source.junction].size > 0 }
  }

  for at, source in network.sources {
    if network.exits[source.junction].is_empty() {
      row = source_rows[at]
      fail row.refusal("no pipe or valve meets {row.name} at {row.from}")
    }
  }
}

// A misspelled junction beside an open valve hides the route through it. A shut valve may really
// lead nowhere, as a washout does.
fn check_valves(network: Network, valve_rows: [Row]) {
  claim succeeds == open_valves_lead_somewhere(network)

  fed = Set.of(network.sources.map(source => source.junction))
  for at, valve in network.valves {
    if valve.normal == :shut { continue }
    row = valve_rows[at]
    if is_loose_end(network, fed, valve.from, at) { fail row.loose_end(row.from) }
    if is_loose_end(network, fed, valve.to, at) { fail row.loose_end(row.to) }
  }
}

fn is_loose_end(network: Network, fed: Set<Size>, junction: Size, valve: Size) -> Bool {
  network.exits[junction].all(exit => exit.valve == valve) and not fed.has(junction)
}

fn Row.loose_end(self, junction: Str) -> BadList {
  @refusal("{@name} is normally open, but no other pipe, valve or source meets it at {junction}")
}

fn read_rows(text: Str) -> List<Row> {
  {
    var reader = csv.named_reader(text, ','), rows = List<Row>()
    reader.rename_columns(name => name.trim().lower_ascii())
    if columns.first_where(column => not reader.names.any(name => name == column))
        is some(missing) {
      fail BadList { line: 1, reason: "there's no column called {missing}" }
    }

    while reader.next() {
      if reader.row.all(each => each.is_blank()) { continue }
      rows.push(Row {
        line: reader.line,
        kind: cell(reader, "kind").lower_ascii(),
        name: cell(reader, "name"),
        from: cell(reader, "from"),
        to: cell(reader, "to"),
        normal: cell(reader, "normal").lower_ascii(),
        street: cell(reader, "street"),
      })
    }

    rows
  } catch csv.ParseError(e) {
    fail BadList { line: e.line, reason: "{e.kind.message()}" }
  }
}

// A spreadsheet's cell may have line breaks or doubled spaces, which become single spaces.
fn cell(reader: csv.Reader, column: Str) -> Text {
  unicode.words(reader.get(column) else panic("the header was checked")).join(" ")
}

fn Loader.add_source(edit self, row: Row) {
  if row.name.is_empty() { fail row.refusal("a source needs a name") }
  if row.from.is_empty() or not row.to.is_empty() {
    fail row.refusal("a source has one junction, in the from column")
  }

  // A source can't be operated, so one that's marked shut would mislead.
  if row.normal is not "" | "open" { fail row.refusal("only a valve can be shut") }
  junction = @junction(row.from)
  @network.add_source(Source { name: row.name, junction })
}

fn Loader.add_pipe(edit self, row: Row) {
  @check_name(row)
  if row.normal is not "" | "open" { fail row.refusal("only a valve can be shut") }
  (from, to) = @ends(row)

  // A pipe with no street may still have customers, so it stands as a street of its own.
  street = @network.add_street(if row.street.is_empty() { "Along {row.name}" } else { row.street })
  @network.add_pipe(Pipe { name: row.name, from, to, street })
}

fn Loader.add_valve(edit self, row: Row) {
  @check_name(row)
  normal: Position = match row.normal {
    "open" => :open
    "shut" | "closed" => :shut
    else => fail row.refusal("a valve's normal position has to be open or shut")
  }

  (from, to) = @ends(row)
  @network.add_valve(Valve { name: row.name, from, to, normal, place: row.street })
}

fn Loader.check_name(self, row: Row) {
  if not is_valid_name(row.name) {
    fail row.refusal("a name is one word that starts with a letter and has a digit, such as V12")
  }

  if @network.find(row.name) is not none { fail row.refusal("{row.name} is listed twice") }
}

// A name of this shape can't be mistaken for an ordinary word or a number in a sentence.
fn is_valid_name(name: Str) -> Bool {
  chars = name.char_list()
  has_digit(name)
    and chars.all(c => unicode.is_letter(c) or c.is_digit() or c is '-' | '_' | '/' | '.')
    and unicode.is_letter(chars[0])
    and chars[chars.size - 1] is not '-' | '_' | '/' | '.'
}

fn Loader.ends(edit self, row: Row) -> (Size, Size) {
  if row.from.is_empty() or row.to.is_empty() {
    fail row.refusal("{row.name} needs a junction at each end")
  }

  from = @junction(row.from)
  to = @junction(row.to)
  if from == to {
    fail row.refusal("{row.name} has the same junction at both ends")
  }

  (from, to)
}

fn Loader.junction(edit self, name: Str) -> Size {
  key = unicode.name_key(name)
  if @junctions.get(key) is some(junction) { return junction }
  junction = @network.add_junction()
  @junctions[key] = junction
  junction
}
