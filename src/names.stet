// The names that the cluster gives to things.

// A host name or a login. It can be a segment of a path as it is.
pub type Name = Text
  where is_name(it),
    "must be 1 to 64 letters, digits, dots, dashes or underscores, and can't begin with a dot"

fn is_name(text: Str) -> Bool {
  1 <= text.size <= 64
    and not text.starts_with(".")
    and text.bytes.all(c => c.is_letter() or c.is_digit() or c is '.' | '-' | '_')
}

expect is_name("compute-001.ilifu") and is_name("t_nkosi") and is_name("n".repeat(64))
expect not is_name(each("", "..", "a/b", "a b", "é", "n".repeat(65)))

// A pipeline's name or a job's id, such as "nf-core/rnaseq@3.14" or "81234_7".
pub type Label = Text where 1 <= it.size <= 200, "must be 1 to 200 bytes"
