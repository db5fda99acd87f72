// The names of materials.
import unicode

// A name is matched exactly, since "Co" and "CO" are different things.
pub type Name = Text
  where is_name(it),
    "must be 1 to 200 printable characters, with no slash and no space at either end"

fn is_name(text: Str) -> Bool {
  1 <= text.char_count() <= 200
    and unicode.trim(text) == text
    and text is not "." | ".."
    and not text.char_list().any(c => c == '/' or c.is_unsafe_to_print())
}

expect is_name(each("indigo", "2,4-dinitro (crude)", "β-naphthol"))
expect not is_name(each("", " indigo", "indigo ", "a/b", "..", "a\nb"))

// The router refuses a . or a .. that's set off by ; or \, and a lone U+FFFD. This is asked only of
// new materials, since a stricter Name would leave some saved steps unreadable.
pub fn fits_a_path(name: Str) -> Bool {
  name != "\u{fffd}" and not name.split_in(ascii_set(`;\`)).any(part => part is "." | "..")
}

expect fits_a_path(each("dye; crude", `cis\trans`, "no. 2", "...", "caf\u{fffd}"))
