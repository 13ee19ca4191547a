// Finding fishers, however their names and villages were typed.
import text_search
import unicode

// text_search ignores capitals and accents, but tells the two forms of a letter such as য় apart.
pub fn matches_search(text: Str, search: Str) -> Bool {
  text_search.contains(key_of(text), key_of(search))
}

// Two names have the same key if they differ only in capitals, in how their spaces were typed, or
// in forms that Unicode counts as the same letter.
pub fn key_of(typed: Str) -> Text { unicode.words(unicode.name_key(typed)).join(" ") }

// The words of a search that aren't in Unicode's usual form.
pub fn unusual_words(search: Str) -> List<Text> {
  unicode.words(search).filter(word => unicode.nfc(word) != word).map(word => Text(word))
}

// A table searches for just what's in its box, which mustn't be rewritten while someone is typing.
// So it's given the text in the usual form, and each unusual word that's a spelling of part of it.
pub fn forms_of(text: Str, unusual: [Text]) -> Text {
  usual = unicode.nfc(text)
  var forms = unusual.filter(word => text_search.contains(usual, unicode.nfc(word)))
  if usual != text { forms.push(usual) }
  forms.join(" ")
}
