// When two names, or two headings, are the same one. Volunteers type them, so case and spacing
// vary.
import unicode

// Two names match if they have the same key. A key is only for comparing, and is never shown.
// Turkish pairs i with İ and ı with I, so all four are one letter, which `unicode.name_key` doesn't
// allow for.
pub fn matching_key(name: Str) -> Text {
  key = plain_spelling(name)
  if key.is_ascii() { return key }

  // In lower case, İ is an i and a separate dot. Without that, the i may join up with an accent.
  unicode.nfc(key.replace("ı", "i").replace("i\u{307}", "i"))
}

// A looser key, for the phrases that the program knows. It makes "Turn out" match "turnout".
pub fn unspaced_key(phrase: Str) -> Text { unicode.words(matching_key(phrase)).join("") }

// A name in lower case, with single spaces. This is separate from the key so that a message can
// show it: the key of "Aydın" is "aydin", which is misspelled.
pub fn plain_spelling(name: Str) -> Text {
  var plain = unicode.name_key(name).replace("\t", " ").replace("\u{a0}", " ")
  while plain.contains("  ") { plain = plain.replace("  ", " ") }
  plain
}
