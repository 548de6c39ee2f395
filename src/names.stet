// How people's names are shown and compared.
import unicode

// These are invisible, and change the direction of the text that comes after them.
pub fn is_direction_control(letter: Char) -> Bool {
  letter is '\u{202a}'..='\u{202e}' | '\u{2066}'..='\u{2069}'
}

pub fn has_direction_control(text: Str) -> Bool { text.char_list().any(is_direction_control) }

// A name that an earlier release saved may have such characters.
pub fn shown_name(saved: Str) -> Text {
  claim result.char_list() == saved.char_list().filter(it => not is_direction_control(it))

  var shown = ""
  for letter in saved.char_list() {
    if not is_direction_control(letter) { shown.push_char(letter) }
  }

  shown
}

// Names are the same if, as shown, they differ only in letter case, spaces at the ends, or repeated
// spaces.
pub fn name_key(name: Str) -> Text { unicode.words(unicode.name_key(shown_name(name))).join(" ") }
