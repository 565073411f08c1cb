// The example network, which most tests use.
//
//     Hilltop ─P1─ V1 ─P2─┬─ V2 ─P3─ V3 ─P4─┬─P6
//                         │                 P5
//                         └─ V5 ─P7─ V4 ────┴─ V6 ─P8─P9─ V10 (shut) ─P10─ East Zone
import ./network { Network }
import ./network_file

pub const town_list: Str = embed "../example/network.csv"

pub fn town() -> Network {
  network_file.parse(town_list) catch e { panic("{e}") }
}
