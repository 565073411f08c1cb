// The lists that are shown beside the steps.
import extra/tui { Frame, Run, Style }
import ./document { Document }
import ./network { Network }
import ./open_pipes { OpenPipe }
import ./styles
import ./wording

// `items` may be only the first few of `count`.
pub data Section {
  title: Text,
  style: Style,
  is_column: Bool = false,
  count: Size = 0,
  items: List<Text> = [],
}

// Counts an item, and only words it if there's room, since a network may be far larger than a
// screen.
fn Section.add(edit self, limit: Size, word: fn() -> Text) {
  @count += 1
  if @items.size < limit { @items.push(word()) }
}

pub fn caret_title(document: Document) -> Text {
  lines = document.procedure.lines[..document.caret_line + 1]
  last = lines.last_where(line => line.kind is :step(_))
  if last?.kind is some(:step(number)) { "After step {number}" } else { "Before the first step" }
}

pub fn at_caret(document: Document, limit: Size) -> List<Section> {
  network = document.network.value
  situation = document.situation.value
  var shut = Section { title: "Valves shut", style: styles.valve }
  var opened = Section { title: "Valves opened", style: styles.valve }
  var normally_shut = Section { title: "Shut as normal", style: styles.muted }
  for at, valve in network.valves {
    match (valve.normal, situation.positions[at]) {
      (:open, :shut) => shut.add(limit, () => valve.name)
      (:shut, :open) => opened.add(limit, () => valve.name)
      (:shut, :shut) => normally_shut.add(limit, () => valve.name)
      (:open, :open) => {}
    }
  }

  var streets = Section { title: "Streets without supply", style: styles.caution, is_column: true }
  for outage in situation.outages { streets.add(limit, () => wording.outage(network, outage)) }

  open = pipe_list("Pipes open", network, situation.open_pipes, limit)
  var isolated = Section { title: "Pipes isolated", style: styles.pipe }
  var connected = Section { title: "Pipes connected", style: styles.plain }
  for at, pipe in network.pipes {
    edit section = if situation.is_supplied[at] { connected } else { isolated }
    section.add(limit, () => pipe.name)
  }

  exceptions = [opened, normally_shut].filter(section => section.count > 0)
  [shut] + exceptions + [streets, open, isolated, connected]
}

fn pipe_list(title: Str, network: Network, pipes: [OpenPipe], limit: Size) -> Section {
  var section = Section { title, style: styles.caution }
  for open in pipes { section.add(limit, () => network.pipes[open.pipe].name) }
  section
}

pub fn at_end(document: Document, limit: Size) -> List<Section> {
  [
    valves_left_out(document, limit),
    pipe_list("Pipes left open", document.network.value, document.procedure.left_open, limit),
  ]
}

fn valves_left_out(document: Document, limit: Size) -> Section {
  claim result.count == document.procedure.left_out.size
    and result.items.size == min(result.count, limit)

  var section = Section { title: "Left out of normal position", style: styles.caution }
  for valve in document.procedure.left_out {
    section.add(limit, () => wording.moved_valve(document.network.value, valve))
  }

  section
}

fn Section.heading(self) -> Text {
  if @count == 0 { "{@title}: none" } else { "{@title} ({@count.with_commas()})" }
}

// Every list in full, with a line for each item.
pub fn full_text(document: Document) -> Text {
  here = at_caret(document, Size.largest()).map(section => section.in_full()).join("")
  last = at_end(document, Size.largest()).map(section => section.in_full()).join("")
  "{caret_title(document)}\n{here}\nAt the end\n{last}"
}

fn Section.in_full(self) -> Text {
  "  {@heading()}\n" + @items.map(item => "    {item}\n").join("")
}

// More items than this can't fit in the frame.
pub fn room_in(frame: Frame) -> Size { frame.columns * frame.rows }

// Gives each section its heading and a fair share of the other rows, and marks any that's cut
// short.
pub fn draw(edit frame: Frame, sections: [Section]) {
  bodies = sections.map(section => section.rows(max(frame.columns - 2, 1)))
  heights = share_rows(bodies.map(body => body.size), frame.rows - sections.size)
  has_gaps = heights.sum() + 2 * sections.size - 1 <= frame.rows
  var row = 0
  for at, section in sections {
    frame.put(0, row, section.heading(), styles.heading)
    if heights[at] < bodies[at].size { frame.append(" …F2", styles.caution) }
    for offset, runs in bodies[at][..heights[at]] { frame.put_row(1, row + 1 + offset, runs) }
    row += 1 + heights[at] + if has_gaps { 1 } else { 0 }
  }
}

fn Section.rows(self, columns: Size) -> List<List<Run>> {
  if @items.is_empty() { return [] }
  tui.wrap(
    [Run { text: @items.join(if @is_column { "\n" } else { ", " }), style: @style }],
    columns,
  )
}

// Deals the rows out one at a time, among those that still want one.
fn share_rows(wanted: [Size], available: Int) -> List<Size> {
  var shares = List<Size>.filled(wanted.size, 0), left = min(available, wanted.sum())
  while left > 0 {
    for at, want in wanted {
      if left > 0 and shares[at] < want { (shares[at], left) = (shares[at] + 1, left - 1) }
    }
  }

  shares
}
