// Reads the words on one line of a schedule.
import scan { Scanner }

// Something that's wrong with the line that's being read.
pub data Mistake { message: Text }

pub const letters = ascii_set_where(c => c.is_letter())
const name_characters = ascii_set_where(c => c.is_letter() or c.is_digit() or c == '_')

// These come right before a value, so they can't be the name of one. So does `in`, but schedules
// already use it as a name, and it's only a keyword after a target, where no name could come.
const reserved: List<Text> = ["to", "at", "for", "delta"]

pub fn scanner(line: Str) -> Scanner { scan.new(line, scan.Comments { line: "#" }) }

// Says what should have come next, and what's there instead.
pub fn expected(input: Scanner, wanted: Str) -> Mistake {
  var ahead = copy input
  _ = ahead.skip_to_token()
  found = ahead.eat_until_one_of(ascii_set(" \t#"))
  if found.is_empty() {
    return Mistake { message: "expected {wanted}, but the line ends" }
  }

  Mistake { message: "expected {wanted}, but found `{found}`" }
}

pub fn eat_keyword(edit input: Scanner, keyword: Str) -> Bool {
  input.eat_keyword(keyword, name_characters)
}

pub fn expect_keyword(edit input: Scanner, keyword: Str) {
  if not eat_keyword(edit input, keyword) { fail expected(input, "`{keyword}`") }
}

// Consumes nothing unless a name comes next.
pub fn eat_name(edit input: Scanner) -> Text? {
  var ahead = copy input
  if not (try ahead.skip_to_token()).is_letter() { return none }
  name = Text(ahead.eat_word(name_characters))
  if reserved.has(name) { return none }
  input = ahead
  name
}
