// Reads a formula by the shunting-yard method, which keeps waiting operators in a list.
import big { Integer }
import ./counters { Counter }
import ./exponents { Calculator, read_integer }
import ./formula { CounterUse, Formula, max_short_digits }
import ./lexer { Lexer, Token }
import ./mistake { Mistake }

table Operator | precedence: Int {
  group        | 0
  add          | 1
  subtract     | 1
  multiply     | 2
  divide       | 2
  negate       | 3
  power        | 4
}

table binary_operator(token: Token) -> Operator? {
  :plus  => :add
  :minus => :subtract
  :times => :multiply
  :slash => :divide
  :caret => :power
  else   => none
}

// `operand_start` is the first step of the operand on the operator's right.
type Waiting { operator: Operator, offset: Size, operand_start: Size }

type Meaning = variable(u32) | counter(Int) | part(u32)

type Parser {
  lexer: Lexer,
  combination: [Counter],
  formula: Formula = Formula {},
  names: Map<Text, Meaning> = Map(),
  waiting: List<Waiting> = [],
  calculator: Calculator = Calculator(),
}

// Each counter is read as its value, in parentheses.
pub fn parse(source: Str, combination: [Counter] = []) -> Formula {
  var parser = Parser { lexer: Lexer(source), combination }
  parser.read_definitions()
  parser.formula
}

// The text is a series of definitions. The last is the formula itself, and needs no name.
fn Parser.read_definitions(edit self) {
  loop {
    start = @lexer.start
    name = @read_label()
    @read_expression()
    if name is some(label) { @check_is_new(label, start) }
    if @lexer.token is :semicolon { @lexer.advance() }
    if @lexer.token is :end {
      @formula.name = name
      return
    }

    part_name =
      name else fail @lexer.error_at(start, "only the last expression can go without a name")
    @define(part_name, start)
  }
}

fn Parser.read_label(edit self) -> Text? {
  if @lexer.token is not :label { return none }

  name = @lexer.name()
  @lexer.advance()
  name
}

fn Parser.check_is_new(self, name: Str, offset: Size) {
  match @names.get(name) {
    some(:part(_)) => fail @lexer.error_at(offset, "{name} is defined twice")
    some(:variable(_) | :counter(_)) =>
      fail @lexer.error_at(offset, "{name} is used before it's defined")
    none => {}
  }
}

fn Parser.define(edit self, name: Str, offset: Size) {
  if counter_value(@combination, name) is not none {
    fail @lexer.error_at(offset, "{name} is a named part, so it can't be a counter")
  }

  @names[name] = :part(u32(@formula.parts.size))
  @formula.parts.push(name)
  @calculator.end_part(@formula)
}

fn Parser.read_expression(edit self) {
  loop {
    @read_prefixes()
    @read_operand()
    while @lexer.token is :close { @close_group() }

    operator = binary_operator(@lexer.token) else break
    if operator is not :power { @emit_waiting(operator.precedence) }  // a^b^c is a^(b^c).
    @postpone(operator)
    @lexer.advance()
  }

  if @lexer.token is :number | :name | :open {
    fail @lexer.error("expected an operator (a product needs *, and there are no functions)")
  }

  @emit_waiting(Operator.add.precedence)
  if @waiting.last() is some(group) { fail @lexer.error_at(group.offset, "this ( is never closed") }
}

fn Parser.read_prefixes(edit self) {
  loop {
    match @lexer.token {
      :open => @postpone(:group)
      :minus => @postpone(:negate)
      :plus => {}
      else => return
    }

    @lexer.advance()
  }
}

fn Parser.read_operand(edit self) {
  match @lexer.token {
    :number => push_number(edit @formula, @lexer.text())
    :name => @read_name()
    else => fail @lexer.error("expected a number, a name or (")
  }

  @lexer.advance()
}

fn Parser.read_name(edit self) {
  name = @lexer.name()
  meaning = @names.get_or_insert_by(name, () => match counter_value(@combination, name) {
    some(value) => {
      @formula.counters.push(CounterUse { name, earlier_variables: @formula.variables.size })
      :counter(value)
    }
    none => :variable(u32(@formula.variables.size))
  })

  match meaning {
    :part(index) => @formula.steps.push(:part(index))
    :counter(value) => {
      push_digits(edit @formula, "{value.abs()}")
      if value < 0 { @formula.steps.push(:negate) }
    }
    :variable(index) => {
      if index == @formula.variables.size { @formula.variables.push(name) }
      @formula.steps.push(:variable(index))
    }
  }
}

fn counter_value(combination: [Counter], name: Str) -> Int? {
  combination.first_where(counter => counter.name == name)?.value
}

// A decimal is exact: 1.25e-3 is 125 * 10^-5.
fn push_number(edit formula: Formula, text: Str) {
  if text.bytes.all(byte => byte.is_digit()) { return push_digits(edit formula, text) }

  (mantissa, exponent) = if text.has('E') { text.cut('E') } else { text.cut('e') }
  (whole, after_point) = mantissa.cut('.')
  decimals = after_point else ""
  push_digits(edit formula, whole + decimals)
  formula.steps.push(:number(10))
  push_power(edit formula, read_integer(exponent else "0").sub_int(decimals.size))
  formula.steps.push(:multiply)
}

fn push_power(edit formula: Formula, exponent: Integer) {
  if exponent.negative { formula.steps.push(:reciprocal) }
  if exponent.magnitude.to_u64() is some(word) and u32.of(word) is some(short) {
    formula.steps.push(:power(short))
  } else {
    formula.steps.push(:long_power(u32(formula.long_exponents.size)))
    formula.long_exponents.push(exponent.magnitude)
  }
}

fn push_digits(edit formula: Formula, digits: Str) {
  if digits.size <= max_short_digits {
    formula.steps.push(:number(u32(digits.parse_digits(10) else panic("the lexer found digits"))))
  } else {
    formula.steps.push(:long_number(u32(formula.long_numbers.size)))
    formula.long_numbers.push(digits)
  }
}

fn Parser.close_group(edit self) {
  @emit_waiting(Operator.add.precedence)
  if @waiting.pop() is none { fail @lexer.error("this ) has no ( before it") }
  @lexer.advance()
}

fn Parser.postpone(edit self, operator: Operator) {
  @waiting.push(Waiting { operator, offset: @lexer.start, operand_start: @formula.steps.size })
}

// Emits the latest operators, for as long as they have at least this precedence.
fn Parser.emit_waiting(edit self, precedence: Int) {
  while @waiting.last() is some(waiting) and waiting.operator.precedence >= precedence {
    @emit(waiting)
    _ = @waiting.pop()
  }
}

fn Parser.emit(edit self, waiting: Waiting) {
  match waiting.operator {
    :add => @formula.steps.push(:add)
    :subtract => @formula.steps.extend([:negate, :add])
    :multiply => @formula.steps.push(:multiply)
    :divide => @formula.steps.extend([:reciprocal, :multiply])
    :negate => @formula.steps.push(:negate)
    :power => @emit_power(waiting)
    :group => panic("a group's precedence is too low for it to be emitted")
  }
}

// Replaces the exponent's steps with a power.
fn Parser.emit_power(edit self, caret: Waiting) {
  // Most exponents are a short number, and need no big integers.
  if @formula.steps[caret.operand_start..] is [:number(short)] {
    @formula.steps[caret.operand_start] = :power(short)
    return
  }

  exponent = @calculator.exponent(@formula, caret.operand_start) catch problem {
    fail Mistake(@lexer.source, caret.offset, :exponent(problem, @combination))
  }

  @formula.truncate(caret.operand_start)
  push_power(edit @formula, exponent)
}
