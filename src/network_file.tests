import ./samples { town_list }

const header = "kind,name,from,to,normal,street\n"

// Returns why a list with one source and these rows is refused.
fn refusal_of(rows: Str) -> Text {
  _ = parse("{header}source,Tower,A,,,\n{rows}") catch e { return "{e}" }
  "accepted"
}

test "the example has its pipes, valves and sources" {
  network = parse(town_list)
  expect (network.sources.size, network.pipes.size, network.valves.size) == (2, 10, 7)
  expect network.valves[1].place == "High Street, outside the bank"
  expect network.valves[6].normal == :shut and network.place_of(:pipe(3)) == "Mill Lane"
}

test "a name is found whatever its case, but never by a near miss" {
  network = parse(town_list)
  expect network.find("v10") == :valve(6) and network.find("P1") == :pipe(0)
  expect network.find(each("V", "V01", "V100", "V-1", "J1", "")) is none
}

test "a spreadsheet's export is read" {
  network = parse(
    "\u{feff}Name, Kind ,Size,From,To,Normal,Street\r\n"
      + "Tower,Source,,a,,,\r\n,,,,,,\r\n"
      + " P1 ,PIPE,150,A,B,,\"Mill\nLane\"\r\nP2,pipe,100,b,C,,mill  lane\r\n"
      + "SV-1/a,Valve,100,C,D,Closed,\r\n"
  )
  expect network.exits.size == 4 and network.streets == ["Mill Lane"]
  expect network.find("sv-1/A") == :valve(0) and network.valves[0].normal == :shut
}

test "a mistake is refused with its line" {
  expect refusal_of("pump,X1,A,B,,") == "line 3: the kind has to be source, pipe or valve"
  expect refusal_of("pipe,P1,A,B,,\nvalve,p1,B,C,open,") == "line 4: p1 is listed twice"
  expect refusal_of("pipe,P1,A,,,") == "line 3: P1 needs a junction at each end"
  expect refusal_of("pipe,P1,A,a,,") == "line 3: P1 has the same junction at both ends"
  expect refusal_of("pipe,P1,A,B,shut,") == "line 3: only a valve can be shut"
  expect refusal_of("source,Well,B,,shut,") == "line 3: only a valve can be shut"
  expect refusal_of("source,,B,,,") == "line 3: a source needs a name"
  expect refusal_of("source,Well,B,C,,") == "line 3: a source has one junction, in the from column"
  expect refusal_of("valve,V1,A,B,,") == "line 3: a valve's normal position has to be open or shut"
  expect refusal_of("pipe,P1,A").starts_with("line 3: ")
}

test "a source may share its name" {
  expect refusal_of("pipe,P1,A,B,,\nsource,{each("Tower", "P1")},B,,,") == "accepted"
}

test "a name has to stand out in a sentence" {
  name = each("", "12", "Mill", "V 1", "V1.", "V1;2", "1V")
  expect refusal_of("valve,{name},A,B,open,").starts_with("line 3: a name is one word")
}

test "a list needs its columns and a source" {
  expect parse("kind,name,from,to,street\n") fails BadList {
    reason: "there's no column called normal",
    ..,
  }

  expect parse("{header}pipe,P1,A,B,,") fails BadList { reason: "there's no source", .. }
  expect parse("") fails BadList { .. }
}

test "a pipe that water could never reach is refused" {
  expect refusal_of("pipe,P1,A,B,,\npipe,P2,8,C,,")
    == "line 4: P2 has no route to a source, even with every valve open"
  expect refusal_of("valve,V1,A,B,shut,\npipe,P2,B,C,,") == "accepted"
}

test "a source whose junction is misspelled is refused" {
  expect refusal_of("valve,V1,A,B,open,\npipe,P1,B,J20,,\nsource,East Zone,J2O,,,")
    == "line 5: no pipe or valve meets East Zone at J2O"
}

// Returns why the example is refused with this change.
fn refusal_with(listed: Str, typed: Str) -> Text {
  expect town_list.contains(listed)
  _ = parse(town_list.replace(listed, typed)) catch e { return "{e}" }
  "accepted"
}

test "an open valve that a misspelled junction leaves leading nowhere is refused" {
  expect refusal_with("V4,J9,J11", "V4,J9,J1l")
    == "line 13: V4 is normally open, but no other pipe, valve or source meets it at J1l"
  expect refusal_with("P7,J11", "P7,J1l")
    == "line 13: V4 is normally open, but no other pipe, valve or source meets it at J11"
}

test "a washout may lead nowhere, if it's normally shut" {
  last = "Station Road\n"
  expect refusal_with(last, "{last}valve,WO1,J10,J30,shut,Weir Close") == "accepted"
  expect refusal_with(last, "{last}valve,WO1,J10,J30,open,Weir Close")
    == "line 21: WO1 is normally open, but no other pipe, valve or source meets it at J30"
}

test "the first open valve that leads nowhere is named, with the junction as its row spells it" {
  expect refusal_of("valve,V1,A,B,shut,\nvalve,V2,c,A,open,\nvalve,V3,A,D,open,")
    == "line 4: V2 is normally open, but no other pipe, valve or source meets it at c"
  expect refusal_of("pipe,P1,A,B,,\nvalve,V1,x,Y,open,").ends_with("meets it at x")
}

test "a source, a pipe or any other valve is enough to meet an open valve" {
  other = each("source,Well,b,,,", "pipe,P1,C,b,,", "valve,V2,b,C,shut,", "valve,V2,A,B,open,")
  expect refusal_of("valve,V1,A,B,open,\n{other}") == "accepted"
}

test "any other mistake is reported before a valve that leads nowhere" {
  loose = "valve,V1,A,B,open,\n"
  expect refusal_of("{loose}pipe,P1,C,D,,").starts_with("line 4: P1 has no route")
  expect refusal_of("{loose}source,Well,C,,,") == "line 4: no pipe or valve meets Well at C"
  expect refusal_of("{loose}pipe,V1,A,C,,") == "line 4: V1 is listed twice"
}
