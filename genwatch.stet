// Reruns saved searches of genealogy archives, and reports only the records that are new.

pub module

import ./src/names

// Returns a key that's the same for names that differ only in case, accents, spacing or
// punctuation. Keys can change with Unicode's tables, so store the name and not its key.
pub fn name_key(name: Str) -> Text { names.name_key(name) }
