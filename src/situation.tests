import ./network_file
import ./procedure
import ./samples { example }
import ./wording

fn streets_at(network: Network, text: Str, line: Size) -> List<Text> {
  situation = at_line(network, procedure.follow(network, text).entries, line)
  situation.outages.map(outage => wording.outage(network, outage))
}

test "streets lose supply and get it back, line by line" {
  text = "Shut V2\nShut V3\nShut V4\nOpen V10\nOpen V2"
  expect List.filled_by(5, line => streets_at(example, text, line).join(", ")) == [
    "",
    "High Street (part)",
    "High Street (part), Mill Lane, Weir Close, School Street, Orchard Way",
    "High Street (part)",
    "",
  ]
}

test "a pipe that's normally dry has no supply to lose, and one with no street is still listed" {
  network = network_file.parse("""
    kind,name,from,to,normal,street
    source,Tower,A,,,
    valve,V1,A,B,open,
    pipe,P1,B,C,,
    valve,V2,C,D,shut,
    pipe,P2,D,E,,Old Road
    """)
  expect streets_at(network, "", 0) == [] and streets_at(network, "Shut V1", 0) == ["Along P1"]
}
