// Finding fishers, however their names and villages were typed.
import fields
import locale
import text_search
import unicode
import extra/data_table { FilterOption }

// text_search ignores capitals and accents, but tells the two forms of a letter such as য় apart.
pub fn matches_search(text: Str, search: Str) -> Bool {
  text_search.contains(key_of(text), key_of(search))
}

// Two names have the same key if they differ only in capitals, in how their spaces were typed, or
// in forms that Unicode counts as the same letter.
fn key_of(typed: Str) -> Text { unicode.words(unicode.name_key(typed)).join(" ") }

// What a table finds a fisher by. The columns below look for it in a row's field `keys`.
pub data Keys { village: Text, name_forms: Text, village_forms: Text }

pub Keys is fields.Fields

pub fn Keys.new(name: Str, village: Str, unusual: [Text]) -> Keys {
  Keys {
    village: key_of(village),
    name_forms: forms_of(name, unusual),
    village_forms: forms_of(village, unusual),
  }
}

// The words of a search that aren't in Unicode's usual form.
pub fn unusual_words(search: Str) -> List<Text> {
  unicode.words(search).filter(word => unicode.nfc(word) != word).map(word => Text(word))
}

// A table searches for just what's in its box, which mustn't be rewritten while someone is typing.
// So it's given the text in the usual form, and each unusual word that's a spelling of part of it.
fn forms_of(text: Str, unusual: [Text]) -> Text {
  usual = unicode.nfc(text)
  var forms = unusual.filter(word => text_search.contains(usual, unicode.nfc(word)))
  if usual != text { forms.push(usual) }
  forms.join(" ")
}

pub fn name_column(field: Str) -> data_table.Column {
  data_table.column(field, "Name", also_shows: ["keys.name_forms"])
}

// Its filter offers each of these villages once, under the first of its spellings.
pub fn village_column(villages: [Text]) -> data_table.Column {
  var spellings = Map<Text, Text>()
  for village in Set.of(villages) {
    _ = spellings.get_or_insert(key_of(village), unicode.trim(village))
  }

  var options = spellings.map((value, label) => FilterOption { value, label })
  options.retain(option => not option.value.is_empty())
  locale.sort_by(edit options, option => option.label)
  data_table.column("keys.village", "Village", options: options, also_shows: ["keys.village_forms"])
}
