// When two spellings of a name are the same unit.
import unicode

// Names that read the same have the same key, whatever their case, the kind or number of spaces
// between their words, and any invisible characters.
pub fn name_key(name: Str) -> Text {
  var visible = ""
  for c in name.chars {
    if is_gap(c) { visible.push(' ') } else if not is_invisible(c) { visible.push_char(c) }
  }

  unicode.name_key(unicode.words(visible).join(" "))
}

// A space, a tab or the like, or a blank that Unicode calls a symbol, in braille or in music.
fn is_gap(c: Char) -> Bool { c.is_space() or c is '\u{2800}' | '\u{1d159}' }

// The ranges aren't among Unicode's ignorable characters, but aren't drawn either. They mark a note
// or a picture in a document's text, and arrange hieroglyphs.
fn is_invisible(c: Char) -> Bool {
  unicode.is_default_ignorable(c)
    or unicode.category(c) is :control
    or c is '\u{fff9}'..='\u{fffc}' | '\u{13430}'..='\u{1343f}'
}
