import ./helpers { set_rule }

test "a nominee is allowed just the misses that would leave it something to save" {
  rule = set_rule(1, "Old", 1, "N")
  (most_fields, largest_edit) = (each(0..12), each(1..5))
  nominee = Nominee(rule, most_fields, largest_edit)

  // An exception takes at least 3 bytes.
  for misses in 0..20 {
    expect (misses <= nominee.max_misses) == (rule.size() + 3 * misses < most_fields * largest_edit)
  }
}
