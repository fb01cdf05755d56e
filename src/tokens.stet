// The names and numbers of a design file.
import scan { Scanner }
import unicode
import ./bands { Count, max_count }

const digits = ascii_set("0123456789")
const letters = ascii_set_where(c => c is 'a'..='z' | 'A'..='Z')

// A scanner ends a comment, and counts a line, only at LF. Editors have other ways to end one.
pub fn with_lf_line_ends(text: Str) -> Text {
  var plain = text.replace("\r\n", "\n")
  for line_end in ["\r", "\u{b}", "\u{c}", "\u{85}", "\u{2028}", "\u{2029}"] {
    plain = plain.replace(line_end, "\n")
  }

  plain
}

pub fn scanner(text: Str) -> Scanner {
  // Some editors begin a file with a byte-order mark.
  scan.new(text.trim_prefix("\u{feff}"), scan.Comments { line: "//" })
}

// Returns where the next token starts, for an error that's found once it has been read.
pub fn next_offset(edit input: Scanner) -> Size {
  _ = input.skip_to_token()
  input.offset()
}

pub fn eat_keyword(edit input: Scanner, keyword: Str) -> Bool {
  input.eat_keyword(keyword, letters)
}

// Mayan languages spell with an apostrophe, as in q'an. Unicode counts only ʼ as a letter.
fn is_letter(c: Char) -> Bool { unicode.is_letter(c) or c is '\'' | '’' | '‘' }

fn is_word_char(c: Char) -> Bool {
  is_letter(c)
    or unicode.category(c) is :nonspacing_mark | :spacing_mark
    or c is '0'..='9' | '-' | '_'
}

// Names match if their keys are equal. Case doesn't matter, and nor does the kind of apostrophe,
// since phones swap one for another.
pub fn name_key(name: Str) -> Text {
  unicode.name_key(name).replace("’", "'").replace("‘", "'").replace("ʼ", "'")
}

pub fn read_word(edit input: Scanner) -> Text {
  _ = input.skip_to_token()
  input.eat_chars_while(is_word_char)
}

// Reads one word that begins with a letter, or several in quotes.
pub fn read_name(edit input: Scanner, kind: Str) -> Text {
  start = next_offset(edit input)
  if input.peek() is some(first) and is_letter(first) { return read_word(edit input) }
  if not input.eat("\"") { fail input.error("expected the name of a {kind}") }

  name =
    unicode.trim(input.eat_chars_while(c => c != '"' and c >= ' ' and not c.is_unsafe_to_print()))
  if not input.eat("\"") { fail input.error("expected a closing quote") }
  if name.is_empty() { fail input.error_at(start, "a name can't be blank") }
  name
}

pub fn read_count(edit input: Scanner) -> Count {
  start = next_offset(edit input)
  if input.eat_word(digits).to_int() is some(number) and Count.of(number) is some(count) {
    return count
  }

  fail input.error_at(start, "expected a whole number from 1 to {max_count}")
}

// The yarns, weavers or pieces that have been declared so far.
pub type Names { kind: Text, positions: Map<Text, Size> }

pub fn Names.new(kind: Str) -> Names { Names { kind, positions: Map() } }

// Reads a name that's being declared.
pub fn Names.read_new(edit self, edit input: Scanner) -> Text {
  start = next_offset(edit input)
  name = read_name(edit input, @kind)
  key = name_key(name)
  if @positions.has(key) {
    fail input.error_at(start, "there's already a {@kind} named {name}")
  }

  @positions[key] = @positions.size
  name
}

// Reads a name that's being used, and returns its position among those declared.
pub fn Names.read_known(self, edit input: Scanner) -> Size {
  start = next_offset(edit input)
  name = read_name(edit input, @kind)
  @positions.get(name_key(name))
    else fail input.error_at(start, "no {@kind} named {name} is declared above")
}
