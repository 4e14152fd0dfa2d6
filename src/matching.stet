// When two ways of writing a name, on a sheet or in a scan, count as the same.
import unicode

// Names, runs and headings match whatever their case, their spacing and any unseen characters.
pub fn key_of(name: Str) -> Text {
  visible = unicode.split_where(name, unicode.is_default_ignorable).join("")
  unicode.name_key(unicode.words(visible).join(" "))
}
