// Reads HTML as a browser shows it.

// The texts between the tags of some HTML, as a browser shows them.
pub fn texts_in(html: Str) -> List<Text> {
  texts = html.split('<').map(part => copy (part.cut('>').1 else part).trim())
  texts.filter(text => not text.is_empty()).map(text => unescaped(text))
}

pub fn unescaped(text: Str) -> Text {
  text
    .replace("&lt;", "<")
    .replace("&gt;", ">")
    .replace("&quot;", "\"")
    .replace("&#39;", "'")
    .replace("&amp;", "&")
}
