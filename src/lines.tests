import ./answers { flags_of }
import ./procedure { follow }
import ./samples { example }

test "steps are numbered, and blank lines and headings aren't" {
  lines = follow(example, "# Cut P3\n\n 7. Shut V1 \n2) Shut V2\n#3 Wait\n1.5 m deep\n4.\n").lines
  expect lines.map(line => line.kind)
    == [:heading, :blank, :step(1), :step(2), :step(3), :step(4), :blank, :blank]
  expect lines.map(line => line.body)
    == ["Cut P3", "", "Shut V1", "Shut V2", "#3 Wait", "1.5 m deep", "", ""]
  expect lines[2].indent == 4 and flags_of("# Cut P3") == []
}

test "any text can be followed" (text: Text) {
  typed = text.split('\n').list()
  lines = follow(example, text).lines
  expect lines.size == typed.size
  for at, line in lines { expect typed[at][line.indent..].starts_with(line.body) }
}
