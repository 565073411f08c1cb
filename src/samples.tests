// The inputs that the tests share. Most of them use the example network.
//
//     Hilltop ─P1─ V1 ─P2─┬─ V2 ─P3─ V3 ─P4─┬─P6
//                         │                 P5
//                         └─ V5 ─P7─ V4 ────┴─ V6 ─P8─P9─ V10 (shut) ─P10─ East Zone
import ./network { Network }
import ./network_file

pub const town_list: Str = embed "../example/network.csv"

pub const example: Network = network_file.parse(town_list) catch e { panic("{e}") }

pub const example_steps: Str = embed "../example/mill-lane.txt"

// Chooses one by a generated number.
pub fn pick<T: Copy>(choices: [T], number: u8) -> T { choices[number % choices.size] }
