// Names of permits, decks, kinds of job and equipment. They go into replies as they are, so they
// can't hold a space, a comma or a line break.

pub const max_name_size = 32

pub type Name = Text where is_name(it), "must be 1 to 32 letters, digits, dots, slashes, - or _"

fn is_name(text: Str) -> Bool {
  1 <= text.size <= max_name_size
    and text.bytes.all(byte => byte.is_letter() or byte.is_digit() or byte is '.' | '/' | '-' | '_')
}

pub fn first_repeat(names: [Name]) -> Name? {
  var seen = Set<Name>()
  for name in names {
    if not seen.add(name) { return name }
  }

  none
}
