// What has been declared about each table.
import ./calendar { Grain }

pub const max_tables = 500

pub type Name = Text where is_name(it)

fn is_name(text: Str) -> Bool {
  1 <= text.size <= 128
    and text[0].is_letter()
    and text.bytes.all(c => c is 'a'..='z' | 'A'..='Z' | '0'..='9' | '_' | '.' | '-')
}

pub data Table { name: Name, grain: Grain }
