import server/scenarios
import ../main { print_steps, with_town }
import ../samples { town_list }

test "a doubtful word stops a plain command, from anywhere in the step" {
  expect reading("Shut V1. Wait, unless it rains") == "V1? unless"
  expect reading("Open V1 to feed P3 if needed") == "V1? if"
  expect reading("Shut V1 and stop halfway") == "V1? halfway"
  expect reading("Shut V2 to isolate P3 after lunch") == "V2? after"
  expect reading("Shut V1 to keep P3 open") == "V1?"
  expect reading("Shut V2 to cut P3") == "V2?, open up P3"
}

test "how far a valve is opened doesn't stop a shutting in another sentence" {
  amount = each("a quarter turn", "halfway", "slowly by half a turn")
  expect reading("Open V10 {amount}. Shut V6.") == "open V10, shut V6"
  expect reading("Shut V6; then open V5 and V10 {amount}.") == "shut V6, open V5, open V10"
}

test "any other word such as \"half\" still stops a shutting" {
  step = each(
    "Open V10 halfway, then shut V6.",
    "Shut V6 and open V10 halfway.",
    "Open V10 halfway in Orchard Way. shut V6.",
    "Open V10 a quarter turn. Shut V6. Stop halfway.",
    "Shut V6. Open it halfway.",
    "Shut V6. Open halfway only.",
    "Shut V6. Open V10 and stop halfway.",
    "Shut V6. Open V10 to leave it halfway.",
    "Shut V6. Check the open valve V5 halfway.",
  )
  expect (step, reading(step).contains("V6? halfway")) == (step, true)
}

test "a word of a listed street is still a doubtful word" with scenarios {
  with_town(() => {
    scenarios.write_file("town.csv", town_list.replace("Weir Close", "May Road"))
    printed = print_steps("Shut V3 in May Road.")
    expect printed.exit_code == 1 and printed.stdout.contains("- Stays open: V3\n")
    expect printed.stdout.contains("V3 doesn't count as operated, because the step says \"May\".\n")
  })
}
