table Name       | text: Str    | person: Int {
  ann            | "Ann"        | 0
  ann_shouted    | " ANN "      | 0
  zoe            | "Zoé"        | 1
  zoe_decomposed | "zoe\u{301}" | 1
  laptop         | "X7"         | 2
  phone          | "K2"         | 3
}

test "two names share a list just when aliases link them, and its title leads back to it" (
  definitions: List<(Name, Name)>,
) {
  var aliases = Aliases.new(), defined = Set<Int>(), groups: List<Int> = [0, 1, 2, 3]
  for (device, name) in definitions {
    definition = "{device.text}={name.text}"
    if not defined.add(device.person) {
      expect aliases.add(definition) fails :repeated
      continue
    }

    aliases.add(definition)
    (from, to) = (groups[device.person], groups[name.person])
    groups = groups.map(group => if group == from { to } else { group })
  }

  for one in Name.all {
    expect aliases.key(aliases.colleague(one.text)) == aliases.key(one.text)
    for other in Name.all {
      expect (aliases.key(one.text) == aliases.key(other.text))
        == (groups[one.person] == groups[other.person])
    }
  }
}
