// What a member of a family holds, in the form in which it's compared.

pub type Content =
  | text(Frozen<Text>)  // shared by the members that hold the same bytes
  | digest([u8; 32])    // the SHA-256 of a file that's only compared as a whole
  | link(List<u8>)      // where a symbolic link points
  | unopened            // a pipe, a socket, a device, or a file with no other to compare it with
  | unreadable(Text)    // the reason

// What wasn't read is identical to nothing, not even to itself.
pub fn Content.is_identical_to(self, other: Content) -> Bool {
  self is :text(_) | :digest(_) | :link(_) and self == other
}

const control_bytes = ascii_set_where(c => c is 0..=8 | 11 | 14..=31 | 127)

// Text has no ASCII control characters but tab, LF, form feed and CR. A binary format may happen to
// be valid UTF-8, and its "lines" would mean nothing.
pub fn has_control_bytes(bytes: [u8]) -> Bool { bytes.find_in(control_bytes) is not none }
