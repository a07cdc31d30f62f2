// Steps through a table's text a line at a time, and through each line's words and labels.

import ./document {
  Document, Heading, document_of_lines, is_blank, is_word, labels, starts_values, unquoted, words,
}
import ./faults { BadTable, Fault, has_no_digit }

const spaces = ascii_set(" \t\r")

// `line` is what is left of the current line, and `rest` is the lines after it.
pub type Scanner { pub readonly line: Str, line_number: Int, rest: Str? }
  claim not @line.bytes.has('\n') and (@line.is_empty() or not is_blank(@line[0]))

// Starts at the first line that isn't blank, after any byte order mark.
pub fn Scanner.new(text: Str) -> Scanner {
  claim result.ahead() == document.document(text)

  var scanner = Scanner { line: "", line_number: 0, rest: text.trim_prefix("\u{feff}") }
  scanner.skip_blank_lines()
  scanner
}

// Makes the failure for a fault on the current line.
pub fn Scanner.error(self, take fault: Fault) -> BadTable { BadTable { line: @line_number, fault } }

pub fn Scanner.is_at_line_end(self) -> Bool { @line.is_empty() }

// Moves on to the next line that isn't blank. The current one has to be used up.
pub fn Scanner.end_line(edit self) {
  claim if succeeds { labels(old @line) == [] and @ahead() == (old self).later() }
  claim if succeeds { @is_past_blank_lines() }
  claim if fails bad { bad.fault.quotes_only([]) }

  if not @is_at_line_end() { fail @error(:expected("the end of the line")) }
  @skip_blank_lines()
}

// Takes `keyword` if it is the next word.
pub fn Scanner.accept(edit self, keyword: Str) -> Bool {
  proved require is_word(keyword), not keyword.bytes.has('"')
  spec before = (old self).ahead()
  claim result == (words(old @line).first() == keyword)
  claim if not result { identical(self, old self) }
  claim if result and starts_values(keyword) {
    before.headings == [] and before.values == [keyword] + @words_left()
  }

  claim if result and not starts_values(keyword) {
    before.headings == [Heading { keyword, labels: labels(@line) }] + @later().headings
      and before.values == @later().values
  }

  after = @line.strip_prefix(keyword) else return false
  if after.get(0) is some(byte) and not spaces.has(byte) { return false }
  proof document.labels_start_at_quote(@line, keyword.size)
  @move_to(after)
  true
}

// Takes the next word, from a later line if this one is used up. Returns none at the text's end.
pub fn Scanner.word(edit self) -> Str? {
  from self
  claim match result {
    some(word) => (old self).words_left() == [word] + @words_left()
    none => (old self).words_left() == []
  }

  @skip_blank_lines()
  if @line.is_empty() { return none }
  line = @line
  size = line.find_in(spaces) else line.size
  proof document.first_word(line, size)
  @move_to(line[size..])
  line[..size]
}

// Takes a sign such as `:`, which needs no spaces around it.
pub fn Scanner.sign(edit self, sign: Str) {
  proved require not sign.bytes.has('"'), has_no_digit(sign)
  claim if succeeds {
    labels(@line) == labels(old @line) and @later() == (old self).later()
  }

  @move_to(@line.strip_prefix(sign) else fail @error(:expected("`{sign}`")))
}

// Takes a label in double quotes, inside which `""` stands for one quote.
pub fn Scanner.label(edit self) -> Text {
  claim if succeeds {
    labels(old @line) == [result] + labels(@line) and @later() == (old self).later()
  }

  claim if succeeds { not result.bytes.has('\n') }
  claim if fails bad { bad.fault.quotes_only([]) }

  var rest = @line.strip_prefix("\"") else fail @error(:expected("a label in quotes"))
  var label = ""
  loop {
    invariant not label.bytes.has('\n') and not rest.bytes.has('\n')
    invariant if unquoted(rest) is some((more, after)) {
      unquoted(@line.bytes[1..]) == (label + more, after)
    }

    (part, after_quote) = rest.cut('"')
    label.add(part)
    rest = after_quote else fail @error(:expected("a closing quote"))
    rest = rest.strip_prefix("\"") else break
    label.push('"')
  }

  @move_to(rest)
  label
}

fn Scanner.move_to(edit self, rest_of_line: Str) {
  from rest_of_line
  proved require not rest_of_line.bytes.has('\n')
  claim words(@line) == words(rest_of_line) and labels(@line) == labels(rest_of_line)
  claim @rest == old @rest

  @line = rest_of_line.trim_start_chars(spaces)
  proof document.indent_is_ignored(rest_of_line, rest_of_line.size - @line.size)
}

fn Scanner.skip_blank_lines(edit self) {
  claim @ahead() == (old self).ahead() and @words_left() == (old self).words_left()
  claim @is_past_blank_lines()

  while @line.is_empty() and @rest is some(text) {
    invariant @ahead() == (old self).ahead() and @words_left() == (old self).words_left()

    (line, rest) = text.cut('\n')
    proof document.first_line(text)
    @move_to(line)
    @rest = rest
    @line_number += 1
  }
}

// ## Terms for the claims

// What the text says from here on, if this is the start of a line.
pub spec fn Scanner.ahead(self) -> Document { document.with_line(@line, @later_text(), @later()) }

// What the lines after this one say.
pub spec fn Scanner.later(self) -> Document { document_of_lines(@later_text()) }

pub spec fn Scanner.words_left(self) -> List<List<u8>> { words(@line) + words(@later_text()) }

// Whether anything is left of this line, unless the text has ended.
pub spec fn Scanner.is_past_blank_lines(self) -> Bool { not @line.is_empty() or @rest is none }

spec fn Scanner.later_text(self) -> [u8] { @rest else "" }
