// The ranges of the values that callers send.

// An id that a manager chooses, such as "amber-600", or a customer's number in another system.
pub type Code = Text
  where is_code(it), "must be 1 to 40 lower-case letters, digits, hyphens or underscores"

pub type Name = Text where not it.is_blank() and it.size <= 200, "must have 1 to 200 bytes of text"
pub type Count = Int where 1 <= it <= 1_000_000
pub type PerCrate = Int where 1 <= it <= 100
pub type RatioTerm = Int where 1 <= it <= 100
pub type Lines<Line> = List<Line> where it.size <= 200

fn is_code(text: Str) -> Bool {
  1 <= text.size <= 40 and text.bytes.all(byte => byte is 'a'..='z' | '0'..='9' | '-' | '_')
}
