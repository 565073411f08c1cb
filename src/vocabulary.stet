// The English words that affect how a step is read.
import ./network { Position }

pub type Role =
  | moves(Position)      // operates the valves after it, if it starts a clause
  | describes(Position)  // speaks of a position, and never operates anything
  | works                // opens up a pipe, wherever it stands
  | may_work             // opens up a pipe, but is said of other things too
  | refers_back          // may stand for a valve or a pipe that's named elsewhere in the step
  | looks                // a verb that leaves both valves and pipes as they are
  | spares_pipes         // a verb that doesn't open up a pipe, but may be done with a valve
  | about_valves
  | about_pipes
  | about_site  // something else that a crew opens and shuts
  | negates
  | hedges  // makes it uncertain whether something is done
  | partly
  | reorders  // says that things may not be done in the order that they're written
  | links     // as in "V1 is"
  | locates   // the valves after it are landmarks
  | concerns  // as in "about the repair"
  | to
  | joins
  | article
  | filler
  | stop
  | ordinary

// Returns the position that a word with this role speaks of, whether or not it's a command.
pub fn Role.position(self) -> Position? {
  if self is :moves(position) | :describes(position) { position } else { none }
}

const groups: List<(Role, Text)> = [
  (:moves(:shut), "shut close"),
  (:moves(:open), "open reopen re-open"),
  (:describes(:shut), "shuts shutting closes closed closing"),
  (:describes(:open), "opens opened opening reopened reopening re-opened re-opening"),
  (:works, "cut cutting cut-in drill drilling tap tapping saw sawing break breaking"),
  (:works, "repair repairing dismantle dismantling disconnect disconnecting unbolt unbolting"),
  (:may_work, "remove removing replace replacing fit install insert connect weld drain"),
  (:refers_back, "it them"),
  (:looks, "check confirm ensure verify sure leave keep"),
  (:looks, "locate find mark tag lock label inspect expose sound listen note record photograph"),
  (:spares_pipes, "isolate flush sample chlorinate disinfect recharge refill restore"),
  (:spares_pipes, "test pressure-test feed supply fill stop go drive walk"),
  (:spares_pipes, "excavate dig backfill warn notify inform tell call phone wait fetch bring"),
  (:about_valves, "valve valves turn operate crack repeat reverse"),
  (:about_pipes, "pipe pipes main mains"),
  (:about_site, "road street lane footpath footway site trench chamber cover lid"),
  (:about_site, "hydrant hydrants washout permit job"),
  (:negates, "not never don't don’t"),
  (
    :hedges,
    "? if unless or and/or either except but instead maybe perhaps possibly may might should",
  ),
  (:hedges, "optional optionally needed necessary required later cancelled canceled"),
  (:partly, "half halfway half-way quarter part partly partially almost nearly slightly"),
  (:reorders, "before after once when while having"),
  (:links, "is are stay stays remain remains must can will"),
  (:locates, "between near beside opposite"),
  (:concerns, "about of for"),
  (:to, "to"),
  (:joins, ", & and then"),
  (:article, "the a an"),
  (:filler, "first next now finally also please do make both up off down"),
  (:filler, "slowly fully carefully gently clockwise anticlockwise"),
  (:stop, ". ; !"),
]

// A plain command may also have these words, whatever their roles, and the fillers.
pub const valve_nouns = "valve valves"
pub const before_place = "in at on"
pub const before_opening = "when once after"
pub const within_amount = "by to a of"
pub const numbers = "one two three four five six seven eight nine ten"
pub const after_number = "turn turns of"
pub const ends_amount = "turn turns way"

// These carry a prohibition on to the next verb.
pub const alternatives = "or nor and/or"

// These can lead to a name without saying to do anything to it.
pub const before_name = "in at on by from via over above under below that whether until nor"

// In "grind through P3", it's the word before one of these that says what's done.
pub const particles = "through along around into out"

// These also end a verb's object, as in "Open the sluice behind P5".
pub const other_links = "off behind beyond past alongside across against toward towards onto "
  + "outside inside within nearest where which with without so as"

// "A section of P5" is still a pipe.
pub const pieces_of_pipe = "section sections length lengths piece part stretch run rest all "
  + "end top crown joint joints collar flange m mm metre metres meter meters"

// These start a part that may only say when, or may have work in it too.
pub const conditions = "if when once after"

// These say to do the same again, as in "then do P3".
pub const in_place_of_verb = "then do"

// After a name, these say that something is to be done to it.
pub const obligations = "must should shall need needs"

// These do no work on a pipe in "take a sample".
pub const errands = "take collect obtain"

// These and "make sure" start a check of pipes, as in "Confirm P5 is isolated".
pub const checking_verbs = "check confirm ensure verify"
pub const before_dry = "is are"
pub const dry = "isolated dry"

// In a check of a valve, these are like "not" and "half". They have no role, since they don't stop
// a command.
pub const denials = "cannot isnt arent none"

pub const degrees = "mostly largely barely hardly somewhat virtually practically incompletely "
  + "partway semi quarters third thirds little bit"

// "Half an hour" says nothing about how far a valve is shut.
pub const of_time = "hour day night shift past"

// These end what a check states, and go on to say why or for how long, as in "Leave V10 shut until
// the tank is nearly full".
pub const ends_statement = "so because since until unless if before after once when while"

// The words of the testing verbs, which may also describe something, as in "the test main".
pub const testing = "test pressure pressure-test"

pub const turning_verbs = "turn turning operate operating crack cracking"

const roles: Map<Text, Role> = index_groups()

fn index_groups() -> Map<Text, Role> {
  var index = Map<Text, Role>()
  for (role, words) in groups {
    for word in words.words() {
      if index.has(word) { panic("{word} has two roles") }
      index[word] = role
    }
  }

  index
}

pub fn role_of(word: Str) -> Role { roles.get(word.lower_ascii()) else :ordinary }

// A proof can't follow both the lowering and the lookup of a constant at once, so this parts them.
proof fn has_role(word: Str, key: Str, role: Role) {
  require word.lower_ascii() == key and roles.get(key) == role
  claim role_of(word) == role
}

// The words that the reopening steps are drafted in.
pub proof fn knows_drafted_words() {
  claim role_of("Open") == :moves(:open) and role_of("Shut") == :moves(:shut)
  claim role_of("slowly") == :filler and role_of(".") == :stop
  claim role_of("Close") == :moves(:shut) and role_of("up") == :filler

  has_role("Open", "open", :moves(:open))
  has_role("Shut", "shut", :moves(:shut))
  has_role("Close", "close", :moves(:shut))
  has_role("up", "up", :filler)
  has_role("slowly", "slowly", :filler)
  has_role(".", ".", :stop)
}
