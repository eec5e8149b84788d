import ./pasting { retypings }

test "a family is the same however its names are typed, ordered or repeated" (seed: Int) {
  names: List<Text> = ["Zoë", "Émile", "Ɛsi", "Straße", "Οδυσσεύς", "Иван", "Ama"]
  once = family(names, seed)
  expect once.size == names.size
  expect family(names.reversed().flat_map(name => retypings(name)), seed) == once
}
