// The names that people choose for things.

const slug_letters = ascii_set("abcdefghijklmnopqrstuvwxyz0123456789-")

// A slug has one spelling, so two that look alike are the same.
pub fn is_slug(text: Str) -> Bool {
  1 <= text.size <= 40 and text.bytes.all(letter => slug_letters.has(letter))
}

pub type SponsorId = Text where is_slug(it), "must be 1 to 40 of a-z, 0-9 and -"

pub type Name = Text
  where not it.is_blank() and it.char_count() <= 200, "must be 1 to 200 characters"

expect is_slug("sao-paulo-2")
expect ["", "Beer", "são", "a b", "a/b"].all(text => not is_slug(text))
