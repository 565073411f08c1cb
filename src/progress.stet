// The valves' positions part way through a procedure, with the search for water put off until a
// pipe is asked about.
import ./network { Network, Position }
import ./sentence { Action }
import ./supply { Feeder, Supply, has_open_route, is_live }

pub type Progress {
  pub readonly network: read Network,
  pub readonly positions: List<Position>,
  water: Supply? = none,
}
  // The search is never out of date.
  claim if @water is some(water) {
    water.feeds.size == @network.exits.size and every junction, feed in water.feeds {
      (feed is not none) == has_open_route(@network, @positions, junction)
    }
  }

pub fn Progress.new(network: Network) -> Progress {
  Progress { network, positions: network.normal_positions() }
}

pub fn Progress.apply(edit self, action: Action) {
  if action is :move(valve, position) { (@positions[valve], @water) = (position, none) }
}

pub fn Progress.is_live(edit self, pipe: Size) -> Bool {
  claim result == is_live(@network, @positions, pipe)

  water = @water.take() else supply.find(@network, @positions)
  is_reached = water.reaches(@network.pipes[pipe])
  @water = water
  is_reached
}

// Returns one way that water gets to the pipe, or none if it's dry.
pub fn Progress.feeder(edit self, pipe: Size) -> Feeder? {
  claim (result is not none) == is_live(@network, @positions, pipe)

  if not @is_live(pipe) { return none }
  (@water else panic("it has just searched")).feeder(@network.pipes[pipe])
}
