// Finding fishers in a table, however their villages were typed.
import locale
import unicode
import extra/data_table { FilterOption }

// Two names have the same key if they differ only in capitals, in how their spaces were typed, or in
// forms that Unicode counts as the same letter.
pub fn key_of(typed: Str) -> Text { unicode.words(unicode.name_key(typed)).join(" ") }

// The column for rows that have a `village_key`. Its filter offers each of these villages once,
// under the first of its spellings.
pub fn village_column(villages: [Text]) -> data_table.Column {
  var spellings = Map<Text, Text>()
  for village in Set.of(villages) {
    _ = spellings.get_or_insert(key_of(village), unicode.trim(village))
  }

  var options = spellings.map((value, label) => FilterOption { value, label })
  options.retain(option => not option.value.is_empty())
  locale.sort_by(edit options, option => option.label)
  data_table.column("village_key", "Village", options: options)
}
