// Compares `parse` with a plain reader, which goes from left to right, on every short text.

import big { Integer }
import fractions { Fraction }
import ./model { Model, integer, outcome }

const digits = ascii_set("0123456789")
const whitespace = ascii_set(" \t\r\n")

type Scanner { text: Text, at: Size = 0 }

fn Scanner.accept(edit self, c: u8) -> Bool {
  is_there = @text.get(@at) == c
  if is_there { @at += 1 }
  is_there
}

fn Scanner.run_of(edit self, set: AsciiSet) -> Text {
  start = @at
  @at = @text.skip(start, set)
  @text[start..@at]
}

fn Scanner.sign(edit self) -> Int {
  if @accept('-') { return -1 }
  _ = @accept('+')
  1
}

fn Scanner.number(edit self) -> Integer? { Integer.parse_decimal(@run_of(digits)) }

// Reads "3/4" or "1 3/4".
fn Scanner.slashed(edit self) -> Model? {
  first = try @number()
  gap = @run_of(whitespace)
  part_digits = if gap.starts_with(" ") { @run_of(digits) } else { "" }
  _ = @run_of(whitespace)
  if not @accept('/') { return none }
  _ = @run_of(whitespace)
  bottom = try @number()

  top = Integer.parse_decimal(part_digits) else return Model { top: first, bottom }
  is_thousands = part_digits.size == 3 and "{top}" != part_digits
  if not bottom.is_zero() and (top.compare(bottom) >= 0 or is_thousands) { return none }
  Model { top: first, bottom: integer(1) }.add(Model { top, bottom })
}

// Reads "1.2(3)e4", as the sum of its parts.
fn Scanner.decimal(edit self) -> Model? {
  whole = @run_of(digits)
  var value = over(whole, "1"), places = "", cycle = ""
  if @accept('.') {
    places = @run_of(digits)
    zeros = "0".repeat(places.size)
    value = value.add(over(places, "1{zeros}"))
    if @accept('(') {
      cycle = @run_of(digits)
      if cycle.is_empty() or not @accept(')') { return none }
      value = value.add(over(cycle, "9".repeat(cycle.size) + zeros))
    }
  }

  if "{whole}{places}{cycle}".is_empty() { return none }
  if not @accept('e') and not @accept('E') { return value }
  sign = @sign()
  scale = Model { top: integer(10).pow(try @run_of(digits).to_int()), bottom: integer(1) }
  value.mul(if sign < 0 { scale.flipped() } else { scale })
}

fn over(top: Str, bottom: Str) -> Model {
  Model {
    top: Integer.parse_decimal("0{top}") else never,
    bottom: Integer.parse_decimal(bottom) else never,
  }
}

fn by_scanning(text: Str) -> Text {
  var scanner = Scanner { text }
  _ = scanner.run_of(whitespace)
  sign = scanner.sign()
  size = (if text.has('/') { scanner.slashed() } else { scanner.decimal() }) else return "malformed"
  _ = scanner.run_of(whitespace)
  if scanner.at < text.size { return "malformed" }
  (if sign < 0 { size.neg() } else { size }).outcome<Int>()
}

// Tries every text that's made of the start and up to this many more pieces.
fn check_texts(start: Str, pieces: [Str], count: Int) {
  expect (start, outcome(() => Fraction<Int>.parse(start))) == (start, by_scanning(start))
  if count == 0 { return }
  for piece in pieces { check_texts(start + piece, pieces, count - 1) }
}

test "every short text is read as a plain reader reads it" {
  check_texts("", ["0", "1", "2", " ", "\t", "+", "-", "/", ".", "(", ")", "e", "E"], 5)
}

test "every short mixed number is read as a plain reader reads it" {
  check_texts(each("1 ", "-2 "), ["0", "1", "2", " ", "\t", "-", "/"], 5)
}

test "every short repeating decimal is read as a plain reader reads it" {
  check_texts(each(".", "-1.0"), ["0", "9", "(", ")", "(27)", "e", "-"], 5)
}
