// Amounts, such as 1180.50 or "-3,04", and how they're written. FORMAT.md says what counts as one.

// Numbers have up to 18 digits, so that their sums and differences fit in an Int.
pub const max_number = 999_999_999_999_999_999

pub type Number = Int where -max_number <= it <= max_number
pub type Decimals = Int where 0 <= it <= 17

pub table Mark | byte: u8 {
  point        | '.'
  comma        | ','
}

// With no decimals there's no mark to keep, so it's taken to be a point.
pub data Notation { decimals: Decimals, mark: Mark = :point, is_quoted: Bool = false }
  where decimals > 0 or mark is :point

// `units` counts the last decimal place, so 35.50 has 3550.
pub data Amount { units: Number, notation: Notation }

pub spec fn Notation.text(self, units: Int) -> List<u8> {
  number = if units < 0 { ['-'] + @unsigned_text(-units) } else { @unsigned_text(units) }
  if @is_quoted { ['"'] + number + ['"'] } else { number }
}

spec fn Notation.unsigned_text(self, units: Int) -> List<u8> {
  digits = zero_padded(units, @decimals + 1)
  at = digits.size - @decimals
  if @decimals == 0 { digits } else { digits[..at] + [@mark.byte] + digits[at..] }
}

pub fn Notation.write(self, units: Int, edit out: List<u8>) {
  claim out == old out + @text(units)

  if @is_quoted { out.push('"') }
  if units < 0 { out.push('-') }
  out.extend(units.abs().zero_pad(@decimals + 1))
  if @decimals > 0 { out.insert(out.size - @decimals, @mark.byte) }
  if @is_quoted { out.push('"') }
}

// Accepts an amount only as `write` would write it, so 007.50 and -0.00 aren't amounts.
pub fn Amount.parse(value: [u8]) -> Amount? {
  claim if result is some(amount) { value == amount.notation.text(amount.units) }
  claim every amount: Amount {
    if value == amount.notation.text(amount.units) { result == amount }
  }

  inside = value.strip_prefix("\"")?.strip_suffix("\"")
  number = inside else value
  unsigned = number.strip_prefix("-") else number
  (units, notation) = try parse_unsigned(unsigned, inside is not none)
  is_negative = unsigned.size < number.size
  if is_negative and units == 0 { return none }
  Amount { units: if is_negative { -units } else { units }, notation }
}

type Unsigned = Int where 0 <= it <= max_number

fn parse_unsigned(text: [u8], is_quoted: Bool) -> (Unsigned, Notation)? {
  claim if result is some((units, notation)) {
    text == notation.unsigned_text(units) and notation.is_quoted == is_quoted
  }

  claim every units: Unsigned {
    every notation: Notation {
      if text == notation.unsigned_text(units) and notation.is_quoted == is_quoted {
        result == (units, notation)
      }
    }
  }

  at = text.find_where(byte => not byte.is_digit()) else text.size
  (whole, fraction) = (text[..at], text[min(at + 1, text.size)..])
  spec digits = whole + fraction

  // What `unsigned_text` gives passes every test below, and its digits spell its units.
  prove every units: Unsigned {
    every notation: Notation {
      if text == notation.unsigned_text(units) {
        at >= 1
          and (at == 1 or text[0] != '0')
          and fraction.size == notation.decimals
          and (if notation.decimals == 0 {
            at == text.size
          } else {
            text[at] == notation.mark.byte
          })
          and (every byte in digits { byte.is_digit() })
          and value_of_digits(digits, 10) == units
      }
    }
  }

  if at > 1 and text[0] == '0' { return none }
  proof one_decimal(whole)
  proof valued_on(digits, 10, at)
  var units = try Unsigned.of(try whole.parse_digits(10))
  if at == text.size { return (units, Notation { decimals: 0, is_quoted }) }
  mark = try Mark.all.first_where(each => each.byte == text[at])
  if fraction.is_empty() { return none }
  for place, byte in fraction {
    invariant zero_padded(units, place + 1) == whole + fraction[..place]
    invariant units == value_of_digits(digits[..at + place], 10)

    proof valued_on(digits, 10, at + place + 1)
    if not byte.is_digit() or units > max_number / 10 { return none }
    proof one_more_digit(units, place + 1, byte)
    units = 10 * units + Int(byte - '0')
  }

  (units, Notation { decimals: try Decimals.of(fraction.size), mark, is_quoted })
}

proof fn one_more_digit(number: Int, width: Int, digit: u8) {
  require number >= 0, width >= 1, digit.is_digit()

  claim zero_padded(10 * number + Int(digit - '0'), width + 1)
    == zero_padded(number, width) + [digit]
}
