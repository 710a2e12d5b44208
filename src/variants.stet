// A search's groups of variants, such as William and Wm.

import ./names { name_key }

// The groups by their keys, so that those are only worked out once in a run.
internal type Variants { groups: List<List<Text>>, by_key: Map<Text, Size> }
  claim every _, group in @by_key { group < @groups.size }

internal fn Variants.new(groups: [List<Text>]) -> Variants {
  var variants = Variants { groups: [], by_key: Map() }
  for at, group in groups {
    variants.groups.push(group.map(name => name_key(name)))
    for key in variants.groups[at] { variants.by_key[key] = at }
  }

  variants
}

// Returns the keys in the group that has `key`, or nothing if it's in no group.
internal fn Variants.of(self, key: Str) -> [Text] {
  from self

  at = @by_key.get(key) else return []
  @groups[at]
}

// Returns one key for all those of a group, or else `key` itself.
internal fn Variants.standard(self, key: Str) -> Text { @of(key).first() else key }

// Why a search was refused. `variant` is spelled as the search has it.
pub data BadVariant { search: Text, variant: Text, problem: VariantProblem }

pub table VariantProblem | message: Str {
  in_two_groups          | "is in two groups"
  blank                  | "has no letters or digits"
}

BadVariant is Shown {
  fn text(self) -> Text {
    "the variant \"{@variant}\" of the search {@search} {@problem.message}"
  }
}

// Fails with the first variant that has no key, or has that of one in an earlier group.
pub fn check_variants(search: Str, groups: [List<Text>]) fails BadVariant {
  var group_with = Map<Text, Size>()
  for at, group in groups {
    for variant in group {
      key = name_key(variant)
      if key.is_empty() { fail BadVariant { search, variant, problem: :blank } }
      if group_with.get_or_insert(key, at) != at {
        fail BadVariant { search, variant, problem: :in_two_groups }
      }
    }
  }
}
