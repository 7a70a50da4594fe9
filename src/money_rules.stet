// What a cell's text is worth, as the claims on `parse` state it, and the lemmas that they need.
part of money

spec fn digits_in(text: [u8]) -> [u8] { text.filter(byte => '0' <= byte <= '9') }

spec fn value_of(text: [u8]) -> Int { value_of_digits(digits_in(text), 10) }

spec fn is_refund(text: [u8]) -> Bool { text.has('-') or text.has('(') }

spec fn places(numeral: [u8], mark: Mark) -> Int { numeral.cut(mark.sign).1?.size else 0 }

// `core` is one piece of the text, and has all of its digits.
spec fn is_core_of(core: [u8], text: [u8]) -> Bool {
  opaque
  digits_in(core) == digits_in(text)
    and any start in 0..=text.size { appears_at(text, core, start) }
}

spec fn has_no_digit(text: [u8]) -> Bool {
  every byte in text { not '0' <= byte <= '9' }
}

spec fn is_plain(text: [u8]) -> Bool { has_no_digit(text) and not is_refund(text) }

proof fn case_is_ignored(cell: Str) {
  claim digits_in(cell.lower_ascii()) == digits_in(cell)
  claim is_refund(cell.lower_ascii()) == is_refund(cell)
}

proof fn wrapping(before: [u8], core: [u8], after: [u8]) {
  require has_no_digit(before), has_no_digit(after)

  claim is_core_of(core, before + core + after)

  prove appears_at(before + core + after, core, before.size)
}

proof fn core_of_core(inner: [u8], middle: [u8], outer: [u8]) {
  require is_core_of(inner, middle), is_core_of(middle, outer)

  claim is_core_of(inner, outer)

  prove every i in 0..=middle.size {
    every j in 0..=outer.size {
      if appears_at(middle, inner, i) and appears_at(outer, middle, j) {
        appears_at(outer, inner, i + j)
      }
    }
  }
}

proof fn trimming(before: [u8], rest: [u8], after: [u8]) {
  require is_plain(before), is_plain(after)

  claim is_core_of(rest.trim(), before + rest + after)
  claim is_refund(rest.trim()) == is_refund(before + rest + after)

  start = spaces_from(rest, 0)
  end = spaces_back(rest, start, rest.size)
  wrapping(rest[..start], rest.trim(), rest[end..])
  wrapping(before, rest, after)

  // The spaces wrap what's left, and the currency wraps both.
  core_of_core(rest.trim(), rest, before + rest + after)
}

proof fn signs_wrap(text: [u8]) {
  claim every start in 0..=min(1, text.size) {
    every end in max(start, text.size - 1)..=text.size {
      if has_no_digit(text[..start]) and has_no_digit(text[end..]) {
        is_core_of(text[start..end], text)
      }
    }
  } by {
    wrapping(text[..start], text[start..end], text[end..])
  }
}

// The groups of a whole number have all of its text but the separators.
proof fn ungrouping(text: [u8], separator: u8) {
  require not '0' <= separator <= '9'
  require every group in text.parts(separator) {
    every byte in group { '0' <= byte <= '9' }
  }

  decreases text.size

  claim digits_in(text) == text.parts(separator).flat_map(group => group)
  claim every byte in text { byte == separator or '0' <= byte <= '9' }

  end = text.find_or_end(separator)
  prove digits_in(text[..end]) == text[..end]
  if end < text.size { ungrouping(text[end + 1..], separator) }
}
