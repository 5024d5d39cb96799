// The name of an object, a prop, a property, a session or a take.
pub type Name = Text where is_name(it), "must be 1 to 64 letters, digits or any of _ - . :"

fn is_name(text: Str) -> Bool {
  1 <= text.size <= 64
    and text.bytes.all(c => c is 'a'..='z' | 'A'..='Z' | '0'..='9' | '_' | '-' | '.' | ':')
}
