// The text of a certificate. Reading a line says nothing about whether it's true.
import big { Nat }
import system

pub type Exponent = Int where it >= 1

pub data Factor { prime: Nat, exponent: Exponent = 1 }

// Which neighbor of a number a step factors: the number minus 1, or the number plus 1.
pub table Side | keyword: Str {
  minus        | "step"
  plus         | "plus-step"
}

// Says that the neighbor is `rest` times the factors, and that `witness` proves `number` prime.
pub data Step { side: Side, number: Nat, witness: Nat, rest: Nat, factors: List<Factor> }

// A reason why a number is composite.
pub type Evidence =
  | divisor(Nat)
  | fermat(Nat)  // A base whose power `number - 1` isn't 1, modulo the number.

pub type Verdict = prime(Nat) | composite(Nat)

pub type Line =
  | heading(Verdict)
  | step(Step)
  | evidence(Evidence)
  | blank
  | mistyped_step(Side)  // Its first word names this kind of step, but the others don't fit.
  | unreadable

// A number below this is called small. A small prime needs no step.
const small_limit = 1_000_000

// Returns the number as a word, if it's below that limit.
pub fn as_small(number: Nat) -> u32? {
  word = try number.to_u64()
  if word < small_limit { u32(word) } else { none }
}

pub Factor is Shown {
  fn text(self) -> Text {
    if @exponent == 1 { "{@prime}" } else { "{@prime}^{@exponent}" }
  }
}

pub Step is Shown {
  fn text(self) -> Text {
    var line = "{@side.keyword} {@number} witness {@witness} rest {@rest} factors"
    for factor in @factors { line.add(" {factor}") }
    line
  }
}

pub Evidence is Shown {
  fn text(self) -> Text {
    match self {
      :divisor(divisor) => "divisor {divisor}"
      :fermat(base) => "fermat-witness {base}"
    }
  }
}

pub Verdict is Shown {
  fn text(self) -> Text {
    match self {
      :prime(number) => "prime {number}"
      :composite(number) => "composite {number}"
    }
  }
}

pub fn for_prime(number: Nat, steps: [Step]) -> Text {
  var text = "{Verdict.prime(number)}\n"
  for step in steps { text.add("{step}\n") }
  text
}

pub fn for_composite(number: Nat, evidence: Evidence) -> Text {
  "{Verdict.composite(number)}\n{evidence}\n"
}

// Reads decimal digits, however many there are.
pub fn parse_number(digits: Str) -> Nat? { Nat.parse_decimal(digits, system.no_limit) }

fn parse_side(word: Str) -> Side? { Side.all.first_where(side => side.keyword == word) }

fn parse_factor(word: Str) -> Factor? {
  (base, power) = word.cut('^')
  prime = try parse_number(base)
  digits = power else return Factor { prime }
  Factor { prime, exponent: try Exponent.of(try digits.parse_digits(10)) }
}

fn word_after(label: Str, edit words: WordParts) -> Str? {
  if words.next() == label { words.next() } else { none }
}

// Reads what follows a step's first word. Long numbers are slow to read, so its shape comes first.
fn parse_step(side: Side, take words: WordParts) -> Line? {
  number = try words.next()
  witness = try word_after("witness", edit words)
  rest = try word_after("rest", edit words)
  var factors: List<Factor> = [try parse_factor(try word_after("factors", edit words))]
  for word in take words { factors.push(try parse_factor(word)) }
  :step(Step {
    side,
    number: try parse_number(number),
    witness: try parse_number(witness),
    rest: try parse_number(rest),
    factors,
  })
}

// Reads what follows the first word of a heading or of evidence, which is just one number.
fn parse_statement(keyword: Str, take words: WordParts) -> Line? {
  digits = try words.next()
  if words.next() is not none { return none }
  match keyword {
    "prime" => :heading(:prime(try parse_number(digits)))
    "composite" => :heading(:composite(try parse_number(digits)))
    "divisor" => :evidence(:divisor(try parse_number(digits)))
    "fermat-witness" => :evidence(:fermat(try parse_number(digits)))
    else => none
  }
}

// A line can have millions of words, so they're taken one at a time, and never listed.
fn parse_line(line: Str) -> Line {
  var words = line.words()
  keyword = words.next() else return :blank
  if parse_side(keyword) is some(side) {
    parse_step(side, words) else :mistyped_step(side)
  } else {
    parse_statement(keyword, words) else :unreadable
  }
}

// Returns one item for each line, so that a fault above an unreadable line can be reported first.
// The checker's claims are about this list, but the checker itself uses a Reader.
pub fn parse(text: Str) -> List<Line> {
  claim result.size == text.lines().size
  claim terminates
  claim never panics except ["deep recursion"]

  text.lines().map(line => parse_line(line))
}

// Gives the lines that `parse` lists, but one at a time, since the list can take 100 times as much
// memory as the text.
pub type Reader {
  text: Str,
  rest: Str,
  pub readonly line_number: Size = 0,  // of the last line that was read
}
  claim @line_number <= @text.line_list().size
    and @rest.line_list() == @text.line_list()[@line_number..]

// All of the lines, including those that have been read.
pub spec fn Reader.lines(self) -> List<Line> { @text.line_list().map(line => line_of(line)) }

// This is `parse_line` for claims. They split a text with the library's `line_list`, which gives
// bytes, while `parse_line` needs a Str. The test says that the bytes are one. Every line of a real
// text passes it, so the other branch is only there to give any bytes an answer.
spec fn line_of(bytes: [u8]) -> Line {
  if bytes.size <= Size.max_items() and is_utf8(bytes) { parse_line(bytes) } else { :unreadable }
}

pub fn Reader.new(text: Str) -> Reader {
  claim result.lines() == parse(text) and result.line_number == 0

  // `parse` splits with `Str.lines`, which drops a byte-order mark, so this has to as well.
  unmarked = text.trim_prefix("\u{feff}")
  Reader { text: unmarked, rest: unmarked }
}

pub fn Reader.next(edit self) -> Line? {
  claim @lines() == old @lines()
  claim result == @lines().get(old @line_number)
  claim @line_number == min(old @line_number + 1, @lines().size)

  if @rest.is_empty() { return none }
  (line, after) = @rest.cut('\n')
  @rest = after else ""
  @line_number += 1

  // As in `parse`, a carriage return is only dropped as part of CR LF.
  parse_line(if after is none { line } else { line.trim_suffix("\r") })
}

pub fn without_small_steps(text: Str) -> Text {
  var kept = ""
  for line in text.lines() {
    if parse_line(line) is :step(step) and as_small(step.number) is not none { continue }
    kept.add("{line}\n")
  }

  kept
}
