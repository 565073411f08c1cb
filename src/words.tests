import ./samples { example }

// Writes a listed name as <V1>, and an unknown one as <?V99>.
fn marked(step: Str) -> Text {
  read(example, step)
    .map(word => match word.meaning {
      :name(_) => "<{word.text}>"
      :unknown_name => "<?{word.text}>"
      :other(_) => word.text
    })
    .join(" ")
}

test "names are found among punctuation" {
  expect marked("Shut v1,V2 & “V3” (on P4).") == "Shut <v1> , <V2> & <V3> on <P4> ."
  expect marked("Shut: V10 at 9.30?") == "Shut <V10> at 9.30 ?"
}

test "part of a word is never taken for a name" {
  word =
    each("V11", "V1a", "V1-4", "V1–V4", "V1/V2", "V1.2", "V1\u{200b}0", "V01", "cut-P3", "P3's")
  expect marked("See {word}") == "See <?{word}>"
}

test "a word in a name's place is an unknown name" {
  expect marked("Shut W2") == "Shut <?W2>"
  expect marked("Shut the valve Vl2") == "Shut the valve <?Vl2>"
  expect marked("Open V1, 2 and 3 now") == "Open <V1> , <?2> and <?3> now"
  expect marked("Open V1 and Mill.") == "Open <V1> and <?Mill> ."
}

test "roads, sizes and times aren't names" {
  step = each("Wait 10 minutes on the A38", "Fit a DN150 collar by 9am", "Close the A38 road")
  expect marked(step) == step
  expect marked("Shut V1 and take the key") == "Shut <V1> and take the key"
}

test "Close in a street's name isn't a verb" {
  expect read(example, "Close V1 in Weir Close").map(word => word.is_a(:moves(:shut)))
    == [true, false, false, false, false]
}

test "each word is the text at its place, in order" (step: Text) {
  var end = 0
  for word in read(example, step) {
    expect end <= word.start and not word.text.is_empty()
    end = word.start + word.text.size
    expect step[word.start..end] == word.text
  }
}
