fn shown(file: Str) -> List<Text> {
  split_statements(file).map(statement => {
    body = statement.body.map(words => words.map(word => "{word.text}@{word.line}").join(" "))
    "{statement.line} {statement.head.join(" ")} | {body else "none"}"
  })
}

fn refusal_of(file: Str) -> Text? {
  _ = split_statements(file) catch problem { return "{problem.line else 0}: {problem.message}" }
  none
}

test "skips comments, blank lines, a byte-order mark and carriage returns" {
  expect shown("\u{feff}# title\r\n\r\n  a\tb # note: c\r\nd:e f")
    == ["3 a b | none", "4 d | e@4 f@4"]
}

test "a backslash continues a statement, and each word keeps its own line" {
  expect shown("a b: \\\nc \\ # note\n\n# d \\\n e\nf:") == ["1 a b | c@2 e@5", "6 f | "]
}

test "refuses a backslash before the colon, even if the joined lines would make sense" {
  rest = each("register uv to visible \\\n  : scale 2", "\\\nb: c", "b \\ # c: d\n: e", "b \\")
  expect refusal_of("a:\n{rest}") == "2: a line can be continued only after its colon"
}

test "a layer statement is always one line" {
  rest = each("layer uv \\\n  calibrated", "layer uv: \\\n  calibrated")
  expect refusal_of("a:\n{rest}")
    == "2: a line can be continued only after its colon, and a layer statement has none"
}

test "refuses a file that's cut short or isn't text" {
  expect split_statements("a\nb: c \\\n") fails Problem { line: some(2), .. }
  expect split_statements(['a', '\n', 0xff]) fails Problem { line: some(2), .. }
}

test "a comment ends at a carriage return that has no line feed" {
  expect shown("a\n# from the tracer\rb: c\rd: e\r") == ["1 a | none", "3 b | c@3", "4 d | e@4"]
}

// All that Unicode counts as a line break. Editors agree about only the first three.
table Break           | written: Str | is_usual: Bool {
  line_feed           | "\n"         | true
  return_and_feed     | "\r\n"       | true
  carriage_return     | "\r"         | true
  vertical_tab        | "\u{b}"      | false
  form_feed           | "\u{c}"      | false
  next_line           | "\u{85}"     | false
  line_separator      | "\u{2028}"   | false
  paragraph_separator | "\u{2029}"   | false
}

data Line { has_statement: Bool, has_comment: Bool, end: Break }

test "each statement is read on its own line, or else an unusual line break is refused" (
  lines: List<Line>,
) {
  var file = "", expected = List<Text>(), number = 1
  for at, line in lines {
    if line.has_statement { expected.push("{number} s{at} | x@{number}") }
    file += if line.has_statement { "s{at}: x" } else { " " }

    // An unusual break is tried after a comment, since that's where it could go unseen.
    if line.has_comment or not line.end.is_usual { file += " # note" }
    file += line.end.written
    if line.end.is_usual { number += 1 }
  }

  found = shown(file) catch _ {
    expect lines.any(line => not line.end.is_usual)
    return
  }

  expect found == expected
}

// What comes after a word: a space, or a backslash and then the lines that are skipped.
table Gap      | written: Str          | line_breaks: Int {
  space        | " "                   | 0
  backslash    | " \\\n"               | 1
  unspaced     | "\\\r\n  "            | 1
  with_comment | " \\ # to do: this\n" | 1
  with_skipped | " \\\n\n# a: \\\n"    | 3
}

type Gaps = List<Gap> where it.size <= 3

// A statement, by the gaps between its words. The first in the body is straight after the colon.
data Layout { head: Gaps, body: Gaps? }

test "each statement is read as it was laid out, unless it's continued before a colon" (
  layouts: List<Layout>,
) {
  var file = "", expected = List<Text>(), line = 1, early_lines = List<Int>()
  for layout in layouts {
    first_line = line
    file += "s"
    for gap in layout.head {
      if gap != :space { early_lines.push(line) }
      file += "{gap.written}h"
      line += gap.line_breaks
    }

    var words = List<Text>()
    if layout.body is some(gaps) {
      file += ":"
      for gap in gaps {
        file += "{gap.written}b"
        line += gap.line_breaks
        words.push("b@{line}")
      }
    }

    body = if layout.body is none { "none" } else { words.join(" ") }
    expected.push("{first_line} s{" h".repeat(layout.head.size)} | {body}")
    file += "\n"
    line += 1

    // Each beginning of the file is tried, so that one early backslash doesn't hide the rest.
    if early_lines.first() is some(early) {
      expect refusal_of(file) == "{early}: a line can be continued only after its colon"
    } else {
      expect shown(file) == expected
    }
  }
}
