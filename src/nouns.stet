// Words a count for the output.

// Returns text such as "1 class" or "1161 classes". The prelude's `with_noun` would write "1,161",
// and scripts split the output at commas.
pub fn counted(count: Int, singular: Str, plural: Str) -> Text {
  "{count} {if count == 1 { singular } else { plural }}"
}
