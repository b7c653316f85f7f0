// When two repairs have the same name.
import unicode

// Names that read the same have the same key. A page shows a run of spaces as one, and doesn't show
// the marks that pasted text often brings with it.
pub fn key(title: Str) -> Text {
  visible = unicode.split_where(title, unicode.is_default_ignorable).join("")
  unicode.name_key(unicode.words(visible).join(" "))
}
