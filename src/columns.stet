// Arithmetic in columns: which additions carry, and which subtractions borrow.

const places = [1, 10, 100, 1000, 10_000]

// The digits in some column total ten or more.
pub spec fn some_total_ten(top: Int, bottom: Int) -> Bool {
  any place in places { top / place % 10 + bottom / place % 10 >= 10 }
}

// Some digit of `bottom` is larger than the one above it.
pub spec fn some_larger_below(top: Int, bottom: Int) -> Bool {
  any place in places { bottom / place % 10 > top / place % 10 }
}

pub fn borrows(top: Size, bottom: Size) -> Bool {
  bottom > 0 and (bottom % 10 > top % 10 or borrows(top / 10, bottom / 10))
}
