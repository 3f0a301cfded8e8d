// Checks the characters on one line, so that what's read is what the potter sees.
import unicode
import ./words { Mistake }

// Returns the line with plain spaces.
pub fn plain(line: Str) -> Text {
  // An editor may show what follows such a break as a line of its own. If it were let through, a
  // comment would swallow a step that the potter can see.
  if line.chars.any(is_line_break) {
    fail Mistake {
      message: "this line has a stray line break in it; end each line with LF or CR LF",
    }
  }

  // Even in a comment, these can redraw a line on a terminal, or stand where steps have been lost.
  if line.chars.first_where(is_control) is some(c) {
    fail Mistake {
      message: "this line has the control character {code_of(c)} in it; the file may be damaged",
    }
  }

  var text = ""
  for c in line.chars {
    text.push_char(if is_typeset_space(c) { ' ' } else { c })
  }

  reject_foreign_characters(text.cut('#').0)
  text
}

// No statement can be read with one of these in it. Many can't be seen, or look like a letter of
// ours, so a message that only quoted the word would seem to reject a correct one.
fn reject_foreign_characters(statement: Str) {
  (before, rest) = unicode.split_prefix_where(statement, c => c is '\0'..='\u{7f}' | '°' | 'º')
  c = rest.chars.first() else return
  place = if before.is_blank() { "at its start" } else { "after `{before.trim()}`" }
  fail Mistake {
    message: "this line has the character {code_of(c)} {place}; "
      + "outside a comment, use only ASCII and `°`",
  }
}

// LF, vertical tab, form feed, CR, next line, line separator and paragraph separator.
fn is_line_break(c: Char) -> Bool { c is '\n'..='\r' | '\u{85}' | '\u{2028}' | '\u{2029}' }

fn is_control(c: Char) -> Bool { c != '\t' and c is '\0'..='\u{1f}' | '\u{7f}'..='\u{9f}' }

// A recipe that's pasted from a web page often has no-break or thin spaces before its units.
fn is_typeset_space(c: Char) -> Bool {
  c is '\u{a0}' | '\u{2000}'..='\u{200a}' | '\u{202f}' | '\u{205f}' | '\u{3000}'
}

fn code_of(c: Char) -> Text { "U+{Int(c).hex(4).upper_ascii()}" }
