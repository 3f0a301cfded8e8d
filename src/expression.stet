// Reads an expression, and works out its value on the way.
import scan { Scanner }
import ./literal
import ./units { Rate, Temperature, Time }
import ./values { Kind, Operator, Value }
import ./words { Mistake }

pub type Names = Map<Text, Value>

// The `a +` of `a + b`, while b is being read.
data Unfinished { left: Value, operator: Operator }

// This keeps its own stack in place of recursing, so that parentheses can go to any depth.
pub fn read(edit input: Scanner, names: Names) -> Value {
  var unfinished: Unfinished? = none
  var before_parentheses = List<Unfinished?>()
  loop {
    while input.eat_token("(") { before_parentheses.push(unfinished.take()) }

    var value = finish(unfinished, read_operand(edit input, names))
    loop {
      if eat_operator(edit input) is some(operator) {
        unfinished = Unfinished { left: value, operator }
        break
      }

      outer = before_parentheses.pop() else return value
      if not input.eat_token(")") { fail words.expected(input, "`+`, `-` or `)`") }
      value = finish(outer, value)
    }
  }
}

fn finish(unfinished: Unfinished?, right: Value) -> Value {
  sum = unfinished else return right
  values.combine(sum.left, sum.operator, right)
}

fn eat_operator(edit input: Scanner) -> Operator? {
  if input.eat_token("+") { :plus } else if input.eat_token("-") { :minus } else { none }
}

fn read_operand(edit input: Scanner, names: Names) -> Value {
  name = words.eat_name(edit input) else return literal.read(edit input)
  names.get(name) else fail Mistake { message: "`{name}` hasn't been named by an earlier `let`" }
}

pub fn read_temperature(edit input: Scanner, names: Names) -> Temperature {
  value = read(edit input, names)
  :temperature(temperature) = value else fail wrong_kind(:temperature, value.kind())
  temperature
}

pub fn read_rate(edit input: Scanner, names: Names) -> Rate {
  value = read(edit input, names)
  :rate(rate) = value else fail wrong_kind(:rate, value.kind())
  rate
}

pub fn read_time(edit input: Scanner, names: Names) -> Time {
  value = read(edit input, names)
  :time(time) = value else fail wrong_kind(:time, value.kind())
  time
}

fn wrong_kind(wanted: Kind, found: Kind) -> Mistake {
  var message = "expected {wanted.noun}, such as `{wanted.example}`, but this is {found.noun}"
  if wanted is :temperature and found is :difference {
    message += "; to lower a temperature, subtract a difference, as in `1000C - delta 10C`"
  }

  Mistake { message }
}
