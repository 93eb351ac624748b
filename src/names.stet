// The names of parts and quantities.

const name_bytes = ascii_set_where(c => c is 'a'..='z' | 'A'..='Z' | '0'..='9' | '_' | '-')

fn is_name(text: Str) -> Bool {
  1 <= text.size <= 64 and text.bytes.all(byte => name_bytes.has(byte))
}

// Case matters, as it does in an engineer's symbols.
pub type Name = Text where is_name(it), "must have 1 to 64 letters, digits, hyphens or underscores"

// A quantity's full name, such as "deck.weight". No Name has a dot, so it can be split again.
pub type Quantity = Text

pub spec fn joined(part: Str, name: Str) -> [u8] { part.bytes + ['.'] + name.bytes }

pub fn quantity(part: Str, name: Str) -> Quantity {
  claim result.bytes == joined(part, name)

  "{part}.{name}"
}

// Returns the part and the name within it.
pub fn split(full_name: Str) -> (Str, Str) {
  (part, name) = full_name.cut('.')
  (part, name else panic("a Quantity has a dot"))
}

// How a team names an input, which is by its Name alone if it's in the same part.
pub type Reference = Text where is_reference(it), "must be a name, or a part and a name with a dot"

fn is_reference(text: Str) -> Bool {
  (first, second) = text.cut('.')
  is_name(first) and is_name(second else first)
}

pub fn resolve(reference: Str, part: Str) -> Quantity {
  if reference.has('.') { reference } else { quantity(part, reference) }
}
