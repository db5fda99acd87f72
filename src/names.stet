// The names of materials.
import unicode

// A name is matched exactly, since "Co" and "CO" are different things.
pub type Name = Text
  where is_name(it),
    "must be 1 to 200 printable characters, with no slash and no space at either end"

// A name has to work as one part of a path.
fn is_name(text: Str) -> Bool {
  1 <= text.char_count() <= 200
    and unicode.trim(text) == text
    and text is not "." | ".."
    and not text.char_list().any(c => c == '/' or c.is_unsafe_to_print())
}

expect is_name(each("indigo", "2,4-dinitro (crude)", "β-naphthol"))
expect not is_name(each("", " indigo", "indigo ", "a/b", "..", "a\nb"))
