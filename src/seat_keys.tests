test "every letter turns up at every place in a key" {
  keys = List.filled_by(2000, _ => random_key())
  for at in 0..12 {
    expect Set.of(keys.map(key => key[at])) == Set.of("abcdefghijklmnopqrstuvwxyz".bytes)
  }
}
