// Characters that nobody can see, and that make two texts differ though they look the same.
import unicode

pub fn is_invisible(c: Char) -> Bool {
  c.is_space() or unicode.category(c) is :control or unicode.is_default_ignorable(c)
}

// Whether its only invisible characters are plain spaces inside it.
pub fn hides_nothing(text: Str) -> Bool {
  not text.starts_with(" ")
    and not text.ends_with(" ")
    and text.chars.all(c => c == ' ' or not is_invisible(c))
}

pub fn shows_something(text: Str) -> Bool { text.chars.any(c => not is_invisible(c)) }

pub fn trim(text: Str) -> Str { unicode.trim_where(text, is_invisible) }
