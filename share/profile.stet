// What an office is called, and where to find it.
import unicode

pub type Phrase = Text where it.char_count() <= 100, "Keep this to 100 characters."

// The same words in each of the site's languages. If one is blank, its readers get the other.
pub data Bilingual { english: Phrase = "", arabic: Phrase = "" }

pub data Profile { name: Bilingual, location: Bilingual }
  where not name.english.is_blank() or not name.arabic.is_blank(),
    "Enter the office's name in at least one language."

pub fn Bilingual.in_language(self, language: Str) -> Text {
  prefers_arabic = language.starts_with("ar") and not shows_nothing(@arabic)
  if prefers_arabic or shows_nothing(@english) { @arabic } else { @english }
}

// The types let such a name through, since older rows may have one, and those still have to load.
pub fn shows_nothing(text: Str) -> Bool {
  unicode
    .trim_where(visible(text), it => it.is_space() or is_control(it) or it == braille_blank)
    .is_empty()
}

const braille_blank: Char = '\u{2800}'

fn is_control(character: Char) -> Bool { character is '\u{0}'..='\u{1f}' | '\u{7f}'..='\u{9f}' }

// Leaves out what isn't drawn, such as the direction marks that come with pasted Arabic.
pub fn visible(text: Str) -> Text {
  var shown = ""
  for character in text.chars {
    if not unicode.is_default_ignorable(character) { shown.push_char(character) }
  }

  shown
}

expect Bilingual { english: "Archive", arabic: "الأرشيف" }.in_language("ar") == "الأرشيف"
expect Bilingual { english: "Archive", arabic: "الأرشيف" }.in_language("en") == "Archive"
expect Bilingual { english: "Archive" }.in_language("ar") == "Archive"
expect Bilingual { arabic: "الأرشيف" }.in_language("en") == "الأرشيف"
expect Bilingual { english: "Archive", arabic: "\u{200f}" }.in_language("ar") == "Archive"
