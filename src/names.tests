fn padded(name: Str) -> [u8; 16] {
  var bytes = [u8(0); 16]
  bytes[..name.size].copy_from(name)
  bytes
}

test "every name has a code that spells it, and codes sort as names do" {
  var names = openings.flat_map(opening => {
    middles.flat_map(middle => endings.map(ending => "{opening}{middle}{ending}"))
  })

  names.sort()
  names.dedup()
  codes = names.map(name => code_of(padded(name)) else panic("{name} has no code"))
  expect codes.is_sorted()
  for i, code in codes { expect spell(code) == padded(names[i]) }
}

test "other names have no code" {
  expect code_of(padded(each("", "Ag", "Abbag", "Agbags", "agbag", "Zogityshanks", "[gbag")))
    is none
}

test "a code that no name has can still be shown" {
  expect spell(511) == padded("Ag?") and spell(65_535) == padded("Z??")
}
