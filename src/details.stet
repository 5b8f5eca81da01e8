// The details of an asset, each of which is a key with a value.

pub const max_details = 50

const key_bytes = ascii_set_where(c => c is 'a'..='z' | '0'..='9' | '_')

pub type Key = Text
  where 1 <= it.size <= 32 and it[0] is 'a'..='z' and it.bytes.all(byte => key_bytes.has(byte))

pub type Value = Text where 1 <= it.size <= 1000 and not has_control_char(it)

fn has_control_char(text: Str) -> Bool {
  for char in text.chars {
    if Int(char) is 0..=0x1f | 0x7f..=0x9f { return true }
  }

  false
}

pub type Details = Map<Key, Value>
