fn shown(file: Str) -> List<Text> {
  split_statements(file).map(statement => {
    body = statement.body.map(words => words.map(word => "{word.text}@{word.line}").join(" "))
    "{statement.line} {statement.head.join(" ")} | {body else "none"}"
  })
}

test "skips comments, blank lines, a byte-order mark and carriage returns" {
  expect shown("\u{feff}# title\r\n\r\n  a\tb # note: c\r\nd:e f")
    == ["3 a b | none", "4 d | e@4 f@4"]
}

test "a backslash continues a statement, and each word keeps its own line" {
  expect shown("a \\\nb: c \\ # note\n\n# d \\\n e\nf:") == ["1 a b | c@2 e@5", "6 f | "]
}

test "refuses a file that's cut short or isn't text" {
  expect split_statements("a\nb: c \\\n") fails Problem { line: some(2), .. }
  expect split_statements(['a', '\n', 0xff]) fails Problem { line: some(2), .. }
}

test "a comment ends at a carriage return that has no line feed" {
  expect shown("a\n# from the tracer\rb: c\rd: e\r") == ["1 a | none", "3 b | c@3", "4 d | e@4"]
}
