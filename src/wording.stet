// The words for what the editor finds, which the screen and the checklist share.
import ./flags { Problem }
import ./lines { Line }
import ./network { Network }
import ./sentence { Doubt }
import ./situation { Outage }
import ./supply { Feeder }

// The valves nearest a pipe are the ones worth shutting, so a long route is cut short.
const max_route_valves = 4

pub fn problem(network: Network, lines: [Line], problem: Problem) -> Text {
  match problem {
    :live_pipe(pipe, feeder) =>
      "{network.pipes[pipe].name} is still live, {fed_by(network, feeder)}."
    :wrong_position(valve, position) =>
      "{network.valves[valve].name} isn't {position.name} at this step."
    :lets_water_in(valve, open) => {
      (pipe, since) = (network.pipes[open.pipe].name, lines[open.line].step_number())
      "Opening {network.valves[valve].name} lets water into {pipe}, open since step {since}."
    }
    :not_open(pipe) => "{network.pipes[pipe].name} isn't open at this step."
    :earlier_time(time, before) =>
      "{time.text} is earlier than {before.time.text} in step {lines[before.line].step_number()}. "
        + "If midnight has passed, put \"# Next day\" above it."
    :doubt(doubt) => explain(network, doubt)
  }
}

fn fed_by(network: Network, feeder: Feeder) -> Text {
  source = network.sources[feeder.source].name
  if feeder.valves.is_empty() { return "with no valve between it and {source}" }
  names = feeder.valves.first_items(max_route_valves).map(valve => network.valves[valve].name)
  others = feeder.valves.size - names.size
  more = if others > 0 { " and {others} more" } else { "" }
  "fed through {names.join(", ")}{more} from {source}"
}

fn explain(network: Network, doubt: Doubt) -> Text {
  match doubt {
    :unknown_name(name) => "\"{name}\" isn't a listed valve or pipe, so it doesn't count."
    :not_operated(valve) => {
      name = network.valves[valve].name
      "{name} doesn't count as operated. Write \"Shut {name}\" or \"Open {name}\"."
    }
    :hedged(valve, hedge) => stopped_by(network, valve, hedge)
    :not_plain(valve, word) =>
      "{stopped_by(network, valve, word)} Put a remark in a sentence of its own."
    :not_closed_up(pipe, in_the_way) => {
      name = network.pipes[pipe].name
      reason = if in_the_way is some(word) { ", because the step says \"{word}\"" } else { "" }
      "{name} doesn't count as closed up{reason}. Write \"Close up {name}\" as a step of its own."
    }
    :no_valve_named => "Name the valve. Nothing counts as operated without its name."
    :no_pipe_named => "Name the pipe, so that it can be checked."
  }
}

fn stopped_by(network: Network, valve: Size, word: Str) -> Text {
  "{network.valves[valve].name} doesn't count as operated, because the step says \"{word}\"."
}

pub fn outage(network: Network, outage: Outage) -> Text {
  name = network.streets[outage.street]
  if outage.is_partial { "{name} (part)" } else { name }
}

// Says where a valve is, once it has left its normal position.
pub fn moved_valve(network: Network, valve: Size) -> Text {
  "{network.valves[valve].name} {network.valves[valve].normal.opposite().name}"
}
