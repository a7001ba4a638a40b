// An arrangement's number, whose digits are its groups.
import ./symmetry { fits }

pub spec fn value_of(digits: [Int], base: Int) -> Int {
  last = digits.last() else return 0
  value_of(digits[..digits.size - 1], base) * base + last
}

pub spec fn digits_of(value: Int, size: Int, base: Int) -> [Int] {
  decreases size
  claim if size >= 0 and base >= 1 and value >= 0 { fits(result, size, base) }

  if size <= 0 or base < 1 { [] } else { digits_of(value / base, size - 1, base) + [value % base] }
}

pub fn digits(value: Int, size: Int, base: Int) -> List<Int> {
  require value >= 0, size >= 0, base >= 1
  claim result == digits_of(value, size, base)

  var found = List.filled(size, 0)
  write_digits(edit found, value, base)
  found
}

pub fn write_digits(edit found: [Int], value: Int, base: Int) {
  require value >= 0, base >= 1
  claim found == digits_of(value, found.size, base)

  var rest = value
  for at in reverse 0..found.size {
    invariant digits_of(rest, at, base) + found[at..] == digits_of(value, found.size, base)

    found[at] = rest % base
    rest /= base
  }
}

pub proof fn number_reads_back(value: Int, size: Int, base: Int) {
  require size >= 0, base >= 1, 0 <= value < base.power(size)
  decreases size
  claim value_of(digits_of(value, size, base), base) == value

  if size > 0 { number_reads_back(value / base, size - 1, base) }
}

pub proof fn digits_read_back(items: [Int], base: Int) {
  require base >= 1, fits(items, items.size, base)
  decreases items.size
  claim 0 <= value_of(items, base) < base.power(items.size)
  claim digits_of(value_of(items, base), items.size, base) == items

  if items.size > 0 { digits_read_back(items[..items.size - 1], base) }
}

pub proof fn first_digit_splits_off(first: Int, rest: Int, size: Int, base: Int) {
  require size >= 0, 0 <= first < base, 0 <= rest < base.power(size)
  decreases size
  claim digits_of(first * base.power(size) + rest, size + 1, base)
    == [first] + digits_of(rest, size, base)

  if size > 0 { first_digit_splits_off(first, rest / base, size - 1, base) }
}
