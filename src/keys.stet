// The order of records' keys.

// `numeric` puts shorter keys first, which is the order of whole numbers.
pub type KeyOrder = bytewise | numeric

pub inline fn KeyOrder.is_less(self, first: [u8], second: [u8]) -> Bool {
  if self is :numeric and first.size != second.size { return first.size < second.size }
  first.less(second)
}
