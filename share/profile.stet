// What an office is called, and where to find it.
import unicode

pub type Phrase = Text where it.char_count() <= 100, "Keep this to 100 characters."

// The same words in each of the site's languages. If one is blank, its readers get the other.
pub data Bilingual { english: Phrase = "", arabic: Phrase = "" }

pub data Profile { name: Bilingual, location: Bilingual }
  where not name.english.is_blank() or not name.arabic.is_blank(),
    "Enter the office's name in at least one language."

pub fn Bilingual.in_language(self, language: Str) -> Text {
  prefers_arabic = language.starts_with("ar") and not visible(@arabic).is_blank()
  if prefers_arabic or visible(@english).is_blank() { @arabic } else { @english }
}

// Leaves out what isn't drawn, such as the direction marks that come with pasted Arabic.
pub fn visible(text: Str) -> Text {
  var shown = ""
  for character in text.chars {
    if not unicode.is_default_ignorable(character) { shown.push_char(character) }
  }

  shown
}

expect Bilingual { english: "Archive", arabic: "الأرشيف" }.in_language("ar") == "الأرشيف"
expect Bilingual { english: "Archive", arabic: "الأرشيف" }.in_language("en") == "Archive"
expect Bilingual { english: "Archive" }.in_language("ar") == "Archive"
expect Bilingual { arabic: "الأرشيف" }.in_language("en") == "الأرشيف"
expect Bilingual { english: "Archive", arabic: "\u{200f}" }.in_language("ar") == "Archive"
