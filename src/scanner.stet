// Steps through a table's text a line at a time, and through each line's words and labels.

import ./faults { BadTable, Fault }

const spaces = ascii_set(" \t\r")

// `line` is what is left of the current line, and never starts with a space. `rest` is the lines
// after it.
pub type Scanner { line: Str, line_number: Int, rest: Str? }

// Starts at the first line that isn't blank, after any byte order mark.
pub fn Scanner.new(text: Str) -> Scanner {
  var scanner = Scanner { line: "", line_number: 0, rest: text.trim_prefix("\u{feff}") }
  scanner.skip_blank_lines()
  scanner
}

// Makes the failure for a fault on the current line.
pub fn Scanner.error(self, take fault: Fault) -> BadTable { BadTable { line: @line_number, fault } }

pub fn Scanner.is_at_line_end(self) -> Bool { @line.is_empty() }

// Moves on to the next line that isn't blank. The current one has to be used up.
pub fn Scanner.end_line(edit self) {
  if not @is_at_line_end() { fail @error(:expected("the end of the line")) }
  @skip_blank_lines()
}

// Takes `keyword` if it is the next word.
pub fn Scanner.accept(edit self, keyword: Str) -> Bool {
  after = @line.strip_prefix(keyword) else return false
  if after.get(0) is some(byte) and not spaces.has(byte) { return false }
  @move_to(after)
  true
}

// Takes the next word, from a later line if this one is used up. Returns none at the text's end.
pub fn Scanner.word(edit self) -> Str? {
  from self

  @skip_blank_lines()
  if @line.is_empty() { return none }
  line = @line
  size = line.find_in(spaces) else line.size
  @move_to(line[size..])
  line[..size]
}

// Takes a sign such as `:`, which needs no spaces around it.
pub fn Scanner.sign(edit self, sign: Str) {
  @move_to(@line.strip_prefix(sign) else fail @error(:expected("`{sign}`")))
}

// Takes a label in double quotes, inside which `""` stands for one quote.
pub fn Scanner.label(edit self) -> Text {
  var rest = @line.strip_prefix("\"") else fail @error(:expected("a label in quotes"))
  var label = ""
  loop {
    (part, after_quote) = rest.cut('"')
    label.add(part)
    rest = after_quote else fail @error(:expected("a closing quote"))
    rest = rest.strip_prefix("\"") else break
    label.push('"')
  }

  @move_to(rest)
  label
}

fn Scanner.move_to(edit self, rest_of_line: Str) {
  from rest_of_line

  @line = rest_of_line.trim_start_chars(spaces)
}

fn Scanner.skip_blank_lines(edit self) {
  while @line.is_empty() and @rest is some(text) {
    (line, rest) = text.cut('\n')
    @move_to(line)
    @rest = rest
    @line_number += 1
  }
}
