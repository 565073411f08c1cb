// The pipes, valves and sources, and how they're joined.
//
// A pipe or a valve runs between two junctions, and a source feeds one. Junctions, pipes, valves
// and streets are each known by their position in a list.
import unicode
import ./words { phrase_keys }

pub type Position = open | shut

pub fn Position.opposite(self) -> Position {
  if self == :open { :shut } else { :open }
}

pub data Source { name: Text, junction: Size }
pub data Pipe { name: Text, from: Size, to: Size, street: Size }
pub data Valve { name: Text, from: Size, to: Size, normal: Position, place: Text }

// Something that a step can name.
pub type Asset = valve(Size) | pipe(Size)

// A way out of a junction, through a valve or else along a pipe.
pub data Exit { to: Size, valve: Size? }

pub type Network {
  // The ways out of each junction.
  pub readonly exits: List<List<Exit>> = [],
  pub readonly sources: List<Source> = [],
  pub readonly pipes: List<Pipe> = [],
  pub readonly valves: List<Valve> = [],
  pub readonly streets: List<Text> = [],
  // The keys of both maps come from `unicode.name_key`.
  pub readonly assets: Map<Text, Asset> = Map(),
  street_numbers: Map<Text, Size> = Map(),
  name_prefixes: Set<Text> = Set(),
  // Each street's `phrase_keys`, joined by spaces.
  street_phrases: Set<Text> = Set(),
  pub readonly max_street_words: Size = 0,
}
  claim every key, asset in @assets { has_key(@pipes, @valves, asset, key) }
  // Every listed name finds its own pipe or valve, so none is hidden by another.
  claim every at, pipe in @pipes { @assets.get(unicode.name_key(pipe.name)) == :pipe(at) }
  claim every at, valve in @valves { @assets.get(unicode.name_key(valve.name)) == :valve(at) }
  claim every pipe in @pipes { has_digit(pipe.name) }
  claim every valve in @valves { has_digit(valve.name) }
  claim every source in @sources { source.junction < @exits.size }
  // Each pipe and valve is an exit from both of its ends, and there are no other exits.
  claim every pipe in @pipes { has_both_ways(@exits, pipe.from, pipe.to, none) }
  claim every at, valve in @valves { has_both_ways(@exits, valve.from, valve.to, at) }
  claim every from, ways in @exits {
    every exit in ways {
      exit.to < @exits.size and is_listed(@pipes, @valves, from, exit)
    }
  }

pub spec fn has_key(pipes: [Pipe], valves: [Valve], asset: Asset, key: Str) -> Bool {
  match asset {
    :valve(at) => at < valves.size and unicode.name_key(valves[at].name) == key
    :pipe(at) => at < pipes.size and unicode.name_key(pipes[at].name) == key
  }
}

pub spec fn has_both_ways(exits: [List<Exit>], a: Size, b: Size, valve: Size?) -> Bool {
  a < exits.size
    and b < exits.size
    and exits[a].has(Exit { to: b, valve })
    and exits[b].has(Exit { to: a, valve })
}

pub spec fn is_listed(pipes: [Pipe], valves: [Valve], from: Int, exit: Exit) -> Bool {
  if exit.valve is some(at) {
    at < valves.size and are_ends(valves[at].from, valves[at].to, from, exit.to)
  } else {
    any pipe in pipes { are_ends(pipe.from, pipe.to, from, exit.to) }
  }
}

// Water may run either way.
pub spec fn are_ends(from: Int, to: Int, a: Int, b: Int) -> Bool {
  (from == a and to == b) or (from == b and to == a)
}

pub fn has_digit(text: Str) -> Bool { text.bytes.any(byte => byte.is_digit()) }

// Whether this is a valid name, such as SV-104a, with no letter beyond ASCII.
pub spec fn is_ascii_name(name: [u8]) -> Bool {
  name.size > 0
    and name[0].is_letter()
    and (name[name.size - 1].is_letter() or name[name.size - 1].is_digit())
    and (any byte in name { byte.is_digit() })
    and every byte in name {
      byte.is_letter() or byte.is_digit() or byte is '-' | '_' | '/' | '.'
    }
}

pub fn Network.new() -> Network { Network {} }

// Only the case of its letters may differ from the listed name. A near miss finds nothing.
pub fn Network.find(self, name: Str) -> Asset? {
  claim if result is some(asset) { has_key(@pipes, @valves, asset, unicode.name_key(name)) }
  claim every at, pipe in @pipes {
    if pipe.name == name { result == :pipe(at) }
  }

  claim every at, valve in @valves {
    if valve.name == name { result == :valve(at) }
  }

  claim if has_digit(name) { result == @assets.get(unicode.name_key(name)) } else { result is none }

  // Every name has a digit, so no word of the vocabulary can be one.
  if has_digit(name) { @assets.get(unicode.name_key(name)) } else { none }
}

// Whether the word starts as a listed name does, so that V99 is like V1 and the road A38 isn't.
pub fn Network.has_names_like(self, word: Str) -> Bool {
  name_prefix(word) is some(prefix) and @name_prefixes.has(prefix)
}

// Returns the letters before the first digit, if the word has a name's shape.
pub fn name_letters(word: Str) -> Str? {
  claim never panics
  claim terminates
  claim if is_ascii_name(word) { result is not none }
  claim if not has_digit(word) { result is none }

  (before, rest) = unicode.split_prefix_where(word, c => not c.is_digit())
  if rest.is_empty() { return none }
  (letters, _) = unicode.split_prefix_where(before, c => unicode.is_letter(c))
  if letters.is_empty() { none } else { letters }
}

pub fn name_prefix(word: Str) -> Text? { unicode.name_key(try name_letters(word)) }

pub fn Network.has_street(self, keys: [Text]) -> Bool { @street_phrases.has(keys.join(" ")) }

pub fn Network.add_junction(edit self) -> Size {
  @exits.push([])
  @exits.size - 1
}

pub fn Network.add_street(edit self, name: Str) -> Size {
  key = unicode.name_key(name)
  if @street_numbers.get(key) is some(street) { return street }
  @street_numbers[key] = @streets.size
  keys = phrase_keys(name)
  @street_phrases.add(keys.join(" "))
  @max_street_words = max(@max_street_words, keys.size)
  @streets.push(name)
  @streets.size - 1
}

pub fn Network.add_source(edit self, take source: Source) {
  require source.junction < @exits.size

  @sources.push(source)
}

pub fn Network.add_pipe(edit self, take pipe: Pipe) {
  require pipe.from < @exits.size and pipe.to < @exits.size and pipe.street < @streets.size
  proved require has_digit(pipe.name) and @find(pipe.name) is none
  claim @pipes == old @pipes + [old pipe]

  if name_prefix(pipe.name) is some(prefix) { @name_prefixes.add(prefix) }
  @assets[unicode.name_key(pipe.name)] = :pipe(@pipes.size)
  @exits[pipe.from].push(Exit { to: pipe.to, valve: none })
  @exits[pipe.to].push(Exit { to: pipe.from, valve: none })
  @pipes.push(pipe)
}

pub fn Network.add_valve(edit self, take valve: Valve) {
  require valve.from < @exits.size and valve.to < @exits.size
  proved require has_digit(valve.name) and @find(valve.name) is none
  claim @valves == old @valves + [old valve]

  if name_prefix(valve.name) is some(prefix) { @name_prefixes.add(prefix) }
  @assets[unicode.name_key(valve.name)] = :valve(@valves.size)
  @exits[valve.from].push(Exit { to: valve.to, valve: @valves.size })
  @exits[valve.to].push(Exit { to: valve.from, valve: @valves.size })
  @valves.push(valve)
}

pub fn Network.normal_positions(self) -> List<Position> { @valves.map(valve => valve.normal) }

pub fn Network.name_of(self, asset: Asset) -> Str {
  match asset {
    :valve(valve) => @valves[valve].name
    :pipe(pipe) => @pipes[pipe].name
  }
}

pub fn Network.place_of(self, asset: Asset) -> Str {
  match asset {
    :valve(valve) => @valves[valve].place
    :pipe(pipe) => @streets[@pipes[pipe].street]
  }
}
