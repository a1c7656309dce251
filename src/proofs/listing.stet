// Why a word of digits spells its number.
part of listing

spec fn byte_of(word: u64, k: Int) -> Int {
  if 0 <= k < 8 { (word >> (8 * k)) & 0xff } else { 0 }
}

// The number without its last `k` digits.
spec fn shortened(number: Int, k: Int) -> Int {
  decreases k

  if k <= 0 { number } else { shortened(number, k - 1) / 10 }
}

proof fn digits_of_decimal(number: Int, count: Int) {
  require number >= 0,
    count >= 1,
    shortened(number, count) == 0,
    count == 1 or shortened(number, count - 1) > 0
  decreases count
  claim decimal(number).size == count
  claim every k in 0..count {
    decimal(number)[k] == 48 + shortened(number, count - 1 - k) % 10
  }

  prove every k in 0..count + 1 { shortened(number, k + 1) == shortened(number / 10, k) }

  if count > 1 { digits_of_decimal(number / 10, count - 1) }
}

proof fn shifting_out_zeros(digits: u64, zeros: Int, word: u64) {
  require zeros == (digits | (u64(1) << 56)).trailing_zeros() / 8
  require 0 <= zeros < 8, word == (digits | 0x3030_3030_3030_3030) >> (8 * zeros)
  require every k in 0..8 { byte_of(digits, k) < 10 }
  claim every k in 0..8 { k >= zeros or byte_of(digits, k) == 0 }
  claim zeros == 7 or byte_of(digits, zeros) > 0
  claim every k in 0..8 {
    k + zeros >= 8 or byte_of(word, k) == 48 + byte_of(digits, k + zeros)
  }
}

proof fn the_word_has_the_digits(number: Int, digits: u64, zeros: Int, word: u64) {
  require 0 <= number < 100_000_000
  require digits == digit_group(number / 10_000) + 0x1_0000_0000 * digit_group(number % 10_000)
  require zeros == (digits | (u64(1) << 56)).trailing_zeros() / 8
  require 0 <= zeros < 8, word == (digits | 0x3030_3030_3030_3030) >> (8 * zeros)
  claim decimal(number).size == 8 - zeros
  claim every k in 0..8 - zeros { decimal(number)[k] == byte_of(word, k) }

  eight_digits(number, digits)
  shifting_out_zeros(digits, zeros, word)
  prove every k in 0..zeros + 1 { shortened(number, 8 - k) == 0 }
  digits_of_decimal(number, 8 - zeros)
}

proof fn eight_digits(number: Int, digits: u64) {
  require 0 <= number < 100_000_000
  require digits == digit_group(number / 10_000) + 0x1_0000_0000 * digit_group(number % 10_000)
  claim shortened(number, 8) == 0 and every k in 0..9 { shortened(number, k) >= 0 }
  claim every k in 0..8 { byte_of(digits, k) == shortened(number, 7 - k) % 10 }
}

proof fn count_of_digits(number: u64, count: Int) {
  require number > 0, count == number.ilog10() + 1
  claim count >= 1 and decimal(number).size == count
  claim every k in 0..count {
    decimal(number)[k] == 48 + shortened(number, count - 1 - k) % 10
  }

  shortened_to_nothing(number, count)
  digits_of_decimal(number, count)
}

proof fn shortened_to_nothing(number: Int, count: Int) {
  require count >= 1, 10.power(count - 1) <= number < 10.power(count)
  decreases count
  claim shortened(number, count) == 0 and shortened(number, count - 1) > 0

  prove every k in 0..count + 1 { shortened(number, k + 1) == shortened(number / 10, k) }

  if count > 1 { shortened_to_nothing(number / 10, count - 1) }
}
