// The names of parts and quantities.

const name_bytes = ascii_set_where(c => c is 'a'..='z' | 'A'..='Z' | '0'..='9' | '_' | '-')

// Case matters, as it does in an engineer's symbols.
pub type Name = Text
  where 1 <= it.size <= 64 and it.bytes.all(byte => name_bytes.has(byte)),
    "must have 1 to 64 letters, digits, hyphens or underscores"
