// The pipes, valves and sources, and how they're joined.
//
// A pipe or a valve runs between two junctions, and a source feeds one. Junctions, pipes, valves
// and streets are each known by their position in a list.
import unicode

pub type Position = open | shut

pub data Source { name: Text, junction: Size }
pub data Pipe { name: Text, from: Size, to: Size, street: Size? }
pub data Valve { name: Text, from: Size, to: Size, normal: Position, place: Text }

// Something that a step can name.
pub type Asset = valve(Size) | pipe(Size)

pub type Network {
  pub readonly junction_count: Size = 0,
  pub readonly sources: List<Source> = [],
  pub readonly pipes: List<Pipe> = [],
  pub readonly valves: List<Valve> = [],
  pub readonly streets: List<Text> = [],
  // The keys of both maps come from `unicode.name_key`.
  pub readonly assets: Map<Text, Asset> = Map(),
  street_numbers: Map<Text, Size> = Map(),
}

pub fn Network.new() -> Network { Network {} }

// Only the case of its letters may differ from the listed name. A near miss finds nothing.
pub fn Network.find(self, name: Str) -> Asset? { @assets.get(unicode.name_key(name)) }

pub fn Network.add_junction(edit self) -> Size {
  @junction_count += 1
  @junction_count - 1
}

pub fn Network.add_street(edit self, name: Str) -> Size {
  key = unicode.name_key(name)
  if @street_numbers.get(key) is some(street) { return street }
  @street_numbers[key] = @streets.size
  @streets.push(name)
  @streets.size - 1
}

pub fn Network.add_source(edit self, take source: Source) {
  require source.junction < @junction_count

  @sources.push(source)
}

pub fn Network.add_pipe(edit self, take pipe: Pipe) {
  require pipe.from < @junction_count and pipe.to < @junction_count

  @assets[unicode.name_key(pipe.name)] = :pipe(@pipes.size)
  @pipes.push(pipe)
}

pub fn Network.add_valve(edit self, take valve: Valve) {
  require valve.from < @junction_count and valve.to < @junction_count

  @assets[unicode.name_key(valve.name)] = :valve(@valves.size)
  @valves.push(valve)
}

pub fn Network.street_name(self, pipe: Size) -> Str {
  if @pipes[pipe].street is some(street) { @streets[street] } else { "" }
}
