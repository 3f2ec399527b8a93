// How a name or a key appears in a message. Every message has to print them through this module.

// It's quoted if it couldn't be seen, or could pass for more than one line.
pub fn shown(name: Str) -> Text {
  if not name.is_empty() and not name.chars.any(is_control) { return name }

  var text = "\""
  for c in name.chars {
    match c {
      '\n' => text.add(`\n`)
      '"' | '\\' => text.add("\\{c}")
      _ if is_control(c) => text.add("\\u\{{Int(c).hex(1)}}")
      else => text.push_char(c)
    }
  }

  text + "\""
}

pub fn all_shown(names: [Text], separator: Str) -> Text {
  names.map(name => shown(name)).join(separator)
}

// Unicode's control characters, and the separators of lines and paragraphs, which break a line too.
// `is_unsafe_to_print` would also take in the direction marks of ordinary Arabic or Hebrew names.
fn is_control(c: Char) -> Bool {
  c is '\u{0}'..='\u{1f}' | '\u{7f}'..='\u{9f}' | '\u{2028}' | '\u{2029}'
}
