// Lets proofs treat a label as its list of keys, which is called its *word*, and not as bytes.

pub spec fn word_of(label: Str) -> List<Char> { label.chars.remaining() }

pub proof fn begins_by_keys(start: Str, label: Str) {
  claim label.starts_with(start) == word_of(start).is_prefix_of(word_of(label))
}

pub proof fn equal_by_keys(a: Str, b: Str) {
  claim (a == b) == (word_of(a) == word_of(b))

  begins_by_keys(a, b)
  begins_by_keys(b, a)
}
