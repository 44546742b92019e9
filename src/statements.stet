// Splits a survey file into statements, each of which is `HEAD WORDS` or `HEAD WORDS: BODY WORDS`.
import ./survey { Problem }

pub data Word { text: Str, line: Int }
pub data Statement { line: Int, head: List<Str> = [], body: List<Word>? = none }

fn Statement.add_line(edit self, text: Str, line: Int) {
  from text

  var rest = text
  if @body is none {
    (head, after_colon) = text.cut(':')
    for word in head.words() { @head.push(word) }
    rest = after_colon else return
    @body = []
  }

  if edit @body is some(body) {
    for word in rest.words() { body.push(Word { text: word, line }) }
  }
}

// A head could take in the next statement's words as part of a name, but a body that does is
// refused. So only a body can go on in another line.
fn Statement.check_can_continue(self, line: Int) {
  rule = "a line can be continued only after its colon"
  if @head is ["layer", ..] {
    fail Problem { line, message: "{rule}, and a layer statement has none" }
  }

  if @body is none { fail Problem { line, message: rule } }
}

// A line ends at LF, at CR LF, or at a CR by itself.
fn split_lines(file: [u8]) -> List<[u8]> {
  var lines = List<[u8]>()
  for piece in file.split('\n') {
    for line in (piece.strip_suffix("\r") else piece).split('\r') { lines.push(line) }
  }

  lines
}

// Some editors start a new line at these and others don't, so it's unclear where a comment ends.
fn is_unusual_break(c: Char) -> Bool { c is '\u{b}' | '\u{c}' | '\u{85}' | '\u{2028}' | '\u{2029}' }

// A comment runs from # to the end of its line. A line that ends with a backslash goes on in the
// next one that isn't blank. Without that mark, commenting out the first line of an outline would
// quietly add the rest of its points to the outline above.
pub fn split_statements(file: [u8]) -> List<Statement> {
  var statements = List<Statement>(), is_continued = false, line = 0
  for bytes in split_lines(file.strip_prefix("\u{feff}") else file) {
    line += 1
    whole = bytes.utf8() else fail Problem { line, message: "this line isn't UTF-8 text" }
    (before_comment, comment) = whole.cut('#')
    if (comment else "").char_list().any(c => is_unusual_break(c)) {
      fail Problem { line, message: "this comment holds a line break that isn't LF or CR" }
    }

    text = before_comment.trim()
    if text.is_empty() { continue }

    if not is_continued { statements.push(Statement { line }) }
    is_continued = text.ends_with("\\")
    content = text.trim_suffix("\\")
    if content.has('\\') {
      fail Problem { line, message: "a \\ can only stand at the end of a line, to continue it" }
    }

    edit statement = statements[statements.size - 1]
    statement.add_line(content, line)
    if is_continued { statement.check_can_continue(line) }
  }

  if is_continued and statements.last() is some(last) {
    fail Problem { line: last.line, message: "the file ends in the middle of this statement" }
  }

  statements
}
