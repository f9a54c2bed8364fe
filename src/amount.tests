fn written(amount: Amount) -> Text {
  var out = List<u8>()
  amount.notation.write(amount.units, edit out)
  out.utf8_lossy()
}

test "amounts, worked by hand" {
  (text, units, notation) = each(
    ("0", 0, Notation { decimals: 0 }),
    ("1180.50", 118_050, Notation { decimals: 2 }),
    ("-0,025", -25, Notation { decimals: 3, mark: :comma }),
    (`"-7"`, -7, Notation { decimals: 0, is_quoted: true }),
    (`"0,00"`, 0, Notation { decimals: 2, mark: :comma, is_quoted: true }),
    ("0.00000000000000001", 1, Notation { decimals: 17 }),
    ("-9999999999999999.99", -max_number, Notation { decimals: 2 }),
  )

  amount = Amount { units, notation }
  expect Amount.parse(text) == amount and written(amount) == text
}

test "what isn't an amount" {
  malformed = ["", "-", "--1", "+1", "1-", " 1", "1 ", "1e3", "1.", ".50", "1.-5", "1,180.50"]
  zeros = ["-0", "-0.00", "00", "007.50", "-01"]
  quotes = [`"`, `""`, `"1`, `1"`, `""1""`, `-"1"`, "'1'"]
  too_long = ["1000000000000000000", "10000000000000000.00", "0.000000000000000001"]
  for texts in [malformed[..], zeros[..], quotes[..], too_long[..]] {
    for text in texts { expect Amount.parse(text) is none }
  }
}

test "reading undoes writing" (amount: Amount) { expect Amount.parse(written(amount)) == amount }
