// The names that link things together: tools, guides, procedures, steps and results.

const name_bytes = ascii_set("abcdefghijklmnopqrstuvwxyz0123456789-")

// There's one way to spell a name, so a van's "multimeter" can't miss a check's "Multimeter".
pub type Name = Text where is_name(it), "must be 1 to 40 lower-case letters, digits and hyphens"

fn is_name(text: Str) -> Bool {
  1 <= text.size <= 40 and text.bytes.all(byte => name_bytes.has(byte))
}

expect is_name("12v-socket") and is_name("a".repeat(40))
expect not is_name(each("", "Fuse", "a b", "a/b", "é", "a".repeat(41)))
