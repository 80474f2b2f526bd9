import fractions { Fraction, Whole }
import json { Json }
import ./model { outcome }

fn parsed(text: Str) -> Text { outcome(() => Fraction<Int>.parse(text)) }

test parsed {
  "6/8"                        => "3/4"
  " -6 / 8 "                   => "-3/4"
  "+007"                       => "7/1"
  "-0"                         => "0/1"
  "-1 1/2"                     => "-3/2"
  "1  1/2"                     => "3/2"
  "\t1 1 / 2\r\n"              => "3/2"
  "1 0/2"                      => "1/1"
  "0 99/100"                   => "99/100"
  "12 05/100"                  => "241/20"
  "1 0005/1000"                => "201/200"
  "1 500/769"                  => "1269/769"
  "0.75"                       => "3/4"
  "-.5"                        => "-1/2"
  "5."                         => "5/1"
  "2.5e-3"                     => "1/400"
  "2.5E+3"                     => "2500/1"
  "0.1(6)"                     => "1/6"
  ".(27)"                      => "3/11"
  "0.(9)"                      => "1/1"
  "0.5(0)"                     => "1/2"
  "1.(3)e1"                    => "40/3"
  "1/0"                        => "division_by_zero"
  "1 1/0"                      => "division_by_zero"
  "1 000/0"                    => "division_by_zero"
  "-9223372036854775808"       => "-9223372036854775808/1"
  "9223372036854775808"        => "overflow"
  "1e18"                       => "1000000000000000000/1"
  "1e-19"                      => "overflow"
  "2e-19"                      => "1/5000000000000000000"
  "0.33333333333333333333"     => "overflow"
  "1e999999999"                => "overflow"
  "1e9999999999999999999"      => "overflow"
  "1e-99999999999999999999999" => "overflow"
  "0e99999999999999999999999"  => "0/1"
}

test "anything else is refused" {
  text = each(
    "",
    " ",
    "-",
    ".",
    "--1",
    "- 1",
    "1/",
    "/2",
    "1/2/3",
    "1/-2",
    "1.5/2",
    "1 2",
    "1 -1/2",
    "1 2/2",
    "1 3/2",
    "1 500/3",
    "1 1 1/2",
    "1,5",
    "1_000",
    "1.2.3",
    "1.-2",
    "1(3)",
    "0.()",
    "0.(3",
    "0.(3)4",
    "0.((3))",
    "e5",
    "1e",
    "1e1.5",
    "1e2E3",
    "0e",
    "0x10",
    "nan",
    "½",
    "١",
  )
  expect Fraction<Int>.parse(text) fails :malformed
}

test "other ways that people write a ratio are refused" {
  expect Fraction<Int>.parse(each("16:9", "50%", "1-1/2", "1½", "0.333...")) fails :malformed
}

test "a mixed number can go over a line break, but only after a space" {
  expect Fraction<Int>.parse("1 \n1/2") == Fraction(3, 2)
  expect Fraction<Int>.parse("1\n1/2") fails :malformed
}

test "a numerator with a space in its thousands isn't taken for a mixed number" {
  text = each("1 000/3", "1 024/768", "30 000/1001", "-48 000 / 441")
  expect Fraction<Int>.parse(text) fails :malformed
}

// A numerator that's grouped in thousands is read at its value or refused. The only exception is a
// text that's also just how a mixed number is written, as "1 500/769" is.
fn check_grouped(numerator: Int, denominator: Int) {
  text = "{numerator.with_commas().replace(",", " ")}/{denominator}"
  read = Fraction<Int>.parse(text) catch :malformed { return }
  if read == Fraction(numerator, denominator) { return }

  (whole, part) = (numerator / 1000, numerator.abs() % 1000)
  expect text == "{whole} {part}/{denominator}" and part < denominator
}

test "no last group of thousands is misread" {
  (thousands, denominator) = (each(1, 30, 999, 1000), each(1, 3, 100, 768, 1001))
  for rest in 0..1000 { check_grouped(thousands * 1000 + rest, denominator) }
}

test "no numerator that's grouped in thousands is misread" (numerator: i32, denominator: u16) {
  if denominator > 0 { check_grouped(numerator, denominator) }
}

test "only the lowest terms have to fit" {
  zeros = "0".repeat(200)
  half = Fraction<i8>(1, 2)
  expect Fraction<i8>.parse("1{zeros}/2{zeros}") == half
  expect Fraction<i8>.parse("0.5{zeros}") == half
  expect Fraction<i8>.parse("0.{zeros}5e200") == half
  expect Fraction<i8>.parse("5{zeros}e-201") == half
  expect Fraction<i8>.parse("0.5{zeros}1") fails :overflow
  expect Fraction<u8>.parse("-1/2") fails :overflow
  expect Fraction<u8>.parse("-0.0") == Fraction<u8>.whole(0)
  expect Fraction<u64>.parse("1e19").numerator == 10_000_000_000_000_000_000
}

fn check_round_trips<T: Whole>(numbers: [T]) {
  for fraction in model.fractions_of(numbers) {
    expect Fraction<T>.parse("{fraction}") == fraction
    expect Fraction<T>.parse(fraction.to_mixed()) == fraction
    expect json.decode<Fraction<T>>(json.encode(fraction)) == fraction
    decimal = fraction.to_decimal(2000) catch :too_many_places { continue }
    expect Fraction<T>.parse(decimal) == fraction
  }
}

test "what's printed reads back, at the ends of the ranges" {
  check_round_trips(model.edges_of_i8)
  check_round_trips(model.edges_of_int)
  check_round_trips(model.edges_of_u64)

  // These have short decimals and large terms: 10^19 - 1, 5^27, and two Fibonacci numbers.
  check_round_trips<u64>([
    1, 9_999_999_999_999_999_999, 7_450_580_596_923_828_125, 12_200_160_415_121_876_738,
    7_540_113_804_746_346_429,
  ])
}

test "what's printed reads back, for any numbers" (a: [i8; 3], b: [i16; 3], c: [u64; 3]) {
  check_round_trips(a)
  check_round_trips(b)
  check_round_trips(c)
}

data Ingredient is Json { cups: Fraction<i16> }

test "JSON holds a fraction as its text, and can't bring in one that isn't reduced" {
  expect json.encode(Ingredient { cups: Fraction<i16>(3, 4) }) == `{"cups":"3/4"}`
  expect json.decode<Ingredient>(`{"cups":"6/8"}`).cups == Fraction<i16>(3, 4)
  expect json.try_decode<Ingredient>(`{"cups":"1/0"}`) is none
}

test "JSON reads any text that parse does, and no number" {
  expect json.decode<Fraction<Int>>(`"0.75"`) == Fraction(3, 4)
  expect json.decode<Fraction<Int>>(`"1 1/2"`) == Fraction(3, 2)
  expect json.try_decode<Fraction<Int>>(each("0.75", "2")) is none
}

test "JSON refuses a fraction whose lowest terms don't fit" {
  expect json.decode<Fraction<u8>>(`"510/4"`) == Fraction<u8>(255, 2)
  expect json.try_decode<Fraction<u8>>(each(`"257/2"`, `"-1/2"`)) is none
}
