fn shown(file: Str) -> List<Text> {
  split_statements(file).map(statement => {
    body = statement.body.map(words => words.map(word => "{word.text}@{word.line}").join(" "))
    "{statement.line} {statement.head.join(" ")} | {body else "none"}"
  })
}

test "skips comments, blank lines, a byte-order mark and carriage returns" {
  expect shown("\u{feff}# title\r\n\r\n  a\tb # note: c\r\nd:e f")
    == ["3 a b | none", "4 d | e@4 f@4"]
}

test "a backslash continues a statement, and each word keeps its own line" {
  expect shown("a \\\nb: c \\ # note\n\n# d \\\n e\nf:") == ["1 a b | c@2 e@5", "6 f | "]
}

test "refuses a file that's cut short or isn't text" {
  expect split_statements("a\nb: c \\\n") fails Problem { line: some(2), .. }
  expect split_statements(['a', '\n', 0xff]) fails Problem { line: some(2), .. }
}

test "a comment ends at a carriage return that has no line feed" {
  expect shown("a\n# from the tracer\rb: c\rd: e\r") == ["1 a | none", "3 b | c@3", "4 d | e@4"]
}

// All that Unicode counts as a line break. Editors agree about only the first three.
table Break           | written: Str | is_usual: Bool {
  line_feed           | "\n"         | true
  return_and_feed     | "\r\n"       | true
  carriage_return     | "\r"         | true
  vertical_tab        | "\u{b}"      | false
  form_feed           | "\u{c}"      | false
  next_line           | "\u{85}"     | false
  line_separator      | "\u{2028}"   | false
  paragraph_separator | "\u{2029}"   | false
}

data Line { has_statement: Bool, has_comment: Bool, end: Break }

test "each statement is read on its own line, or else an unusual line break is refused" (
  lines: List<Line>,
) {
  var file = "", expected = List<Text>(), number = 1
  for at, line in lines {
    if line.has_statement { expected.push("{number} s{at} | x@{number}") }
    file += if line.has_statement { "s{at}: x" } else { " " }

    // An unusual break is tried after a comment, since that's where it could go unseen.
    if line.has_comment or not line.end.is_usual { file += " # note" }
    file += line.end.written
    if line.end.is_usual { number += 1 }
  }

  found = shown(file) catch _ {
    expect lines.any(line => not line.end.is_usual)
    return
  }

  expect found == expected
}
