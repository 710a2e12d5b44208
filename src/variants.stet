// A search's groups of variants, such as William and Wm.

import ./names { name_key }

// The keys of each key's group, so that they're only worked out once in a run.
internal type Variants { by_key: Map<Text, Frozen<List<Text>>>, longest: Size }

internal fn Variants.new(groups: [List<Text>]) -> Variants {
  // Only names that share a group stand for each other, and they all do unless a key is in two.
  claim every key: Text, other: Text {
    if result.of(key).has(other) { share_group(groups, key, other) }
  }

  claim if are_valid(groups) {
    every key: Text, other: Text {
      if share_group(groups, key, other) { result.of(key).has(other) }
    }
  }

  var by_key = Map<Text, Frozen<List<Text>>>(), longest: Size = 0
  for group in groups {
    invariant every key, _ in by_key { key.size <= longest }

    keys = Frozen.of(group.map(name => name_key(name)))
    for key in keys {
      invariant every known, _ in by_key { known.size <= longest }

      by_key[key] = keys
      longest = max(longest, key.size)
    }
  }

  Variants { by_key, longest }
}

spec fn share_group(groups: [List<Text>], key: Str, other: Str) -> Bool {
  any group in groups { has_key(group, key) and has_key(group, other) }
}

spec fn has_key(group: [Text], key: Str) -> Bool {
  any name in group { name_key(name) == key }
}

// Each variant has a key, which no other group has.
spec fn are_valid(groups: [List<Text>]) -> Bool {
  every at, group in groups {
    every name in group {
      not name_key(name).is_empty()
        and every earlier in 0..at { not has_key(groups[earlier], name_key(name)) }
    }
  }
}

// This is `of`, for spec functions. Their strings have no limit on their size, and an app's release
// won't let one be passed to ordinary code.
internal spec fn Variants.group_of(self, key: Str) -> [Text] {
  if key.size <= @longest and @by_key.get(key) is some(group) { group[..] } else { [] }
}

// Returns the keys in the group that has `key`, or nothing if it's in no group.
internal fn Variants.of(self, key: Str) -> [Text] {
  from self

  claim result == @group_of(key)

  if key.size > @longest { return [] }
  group = @by_key.get(key) else return []
  group[..]
}

// A variant of some neighbouring parts, the first of which is at position `first`.
internal data StandIn { key: Str, first: Size }

// Returns the variants of the last part, of the last two joined, and so on.
internal fn Variants.for_last_of(self, parts: [Text]) -> List<StandIn> {
  from self

  claim @has_stand_ins(result, parts, 0)

  var found = List<StandIn>(), neighbours = ""
  for first in reverse 0..parts.size {
    invariant neighbours == concatenated(parts[first..]) and @has_stand_ins(found, parts, first)

    if parts[first].size > @longest - neighbours.size { break }

    neighbours.insert(0, parts[first])
    for key in @of(neighbours) { found.push(StandIn { key, first }) }
  }

  found
}

// These are just the variants of the last parts, joined from position `start` or a later one.
internal spec fn Variants.has_stand_ins(self, found: [StandIn], parts: [Text], start: Int) -> Bool {
  (every other in found {
    other.first < parts.size and @group_of(concatenated(parts[other.first..])).has(other.key)
  })
    and every first in max(start, 0)..parts.size {
      every key in @group_of(concatenated(parts[first..])) {
        any other in found { other.first == first and other.key == key }
      }
    }
}

internal spec fn concatenated(parts: [Text]) -> Text {
  decreases parts.size

  if parts.is_empty() { "" } else { parts[0] + concatenated(parts[1..]) }
}

// Returns one key for all those of a group, or else `key` itself.
internal fn Variants.standard(self, key: Str) -> Text { @of(key).first() else key }

// Why a search was refused. `variant` is spelled as the search has it.
pub data BadVariant { search: Text, variant: Text, problem: VariantProblem }

pub table VariantProblem | message: Str {
  in_two_groups          | "is in two groups"
  blank                  | "has no letters or digits"
}

BadVariant is Shown {
  fn text(self) -> Text {
    "the variant \"{@variant}\" of the search {@search} {@problem.message}"
  }
}

// Fails with the first variant that has no key, or has that of one in an earlier group.
pub fn check_variants(search: Str, groups: [List<Text>]) fails BadVariant {
  claim succeeds == are_valid(groups)

  var group_with = Map<Text, Size>()
  for at, group in groups {
    invariant are_valid(groups[..at])
    invariant every key, found in group_with { found < at and has_key(groups[found], key) }
    invariant every done in 0..at {
      every name in groups[done] { group_with.get(name_key(name)) == done }
    }

    for count, variant in group {
      invariant every done in 0..at {
        every name in groups[done] { group_with.get(name_key(name)) == done }
      }

      invariant every name in group[..count] {
        not name_key(name).is_empty() and group_with.get(name_key(name)) == at
      }

      key = name_key(variant)
      if key.is_empty() { fail BadVariant { search, variant, problem: :blank } }
      if group_with.get_or_insert(key, at) != at {
        fail BadVariant { search, variant, problem: :in_two_groups }
      }
    }
  }
}
