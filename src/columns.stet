// Arithmetic in columns: which additions carry, and which subtractions borrow.

const places = [1, 10, 100, 1000, 10_000]

// The digits in some column total ten or more.
pub spec fn some_total_ten(top: Int, bottom: Int) -> Bool {
  any place in places { top / place % 10 + bottom / place % 10 >= 10 }
}

// Some digit of `bottom` is larger than the one above it.
pub spec fn some_larger_below(top: Int, bottom: Int) -> Bool {
  any place in places { bottom / place % 10 > top / place % 10 }
}

pub fn borrows(top: Size, bottom: Size) -> Bool {
  decreases bottom

  bottom > 0 and (bottom % 10 > top % 10 or borrows(top / 10, bottom / 10))
}

// Counts the numbers from 0 up to, but not including, `end` that come off `top` with no borrowing.
pub fn count_not_borrowing(top: Size, end: Size) -> Int {
  decreases end

  if end == 0 { return 0 }

  // Each full run of ten numbers has the same last digits to choose from.
  last_digits = top % 10 + 1
  in_last_run = if borrows(top / 10, end / 10) { 0 } else { min(end % 10, last_digits) }
  count_not_borrowing(top / 10, end / 10) * last_digits + in_last_run
}
