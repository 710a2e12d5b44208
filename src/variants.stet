// A search's groups of variants, such as William and Wm.

import ./names { name_key }

// The groups by their keys, so that those are only worked out once in a run.
internal type Variants { groups: List<List<Text>>, by_key: Map<Text, Size> }
  claim every _, group in @by_key { group < @groups.size }

internal fn Variants.new(groups: [List<Text>]) -> Variants {
  var variants = Variants { groups: [], by_key: Map() }
  for at, group in groups {
    variants.groups.push(group.map(name => name_key(name)))
    for key in variants.groups[at] { variants.by_key[key] = at }
  }

  variants
}

// Returns the keys in the group that has `key`, or nothing if it's in no group.
internal fn Variants.of(self, key: Str) -> [Text] {
  from self

  at = @by_key.get(key) else return []
  @groups[at]
}
