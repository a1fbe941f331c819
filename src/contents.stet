// What a member of a family holds, in the form in which it's compared.

pub type Content =
  | text(Text)
  | digest([u8; 32])  // the SHA-256 of a file that's only compared as a whole
  | link(List<u8>)    // where a symbolic link points
  | special           // a pipe, a socket or a device
  | unreadable(Text)  // the reason

// What wasn't read is identical to nothing, not even to itself.
pub fn Content.is_identical_to(self, other: Content) -> Bool {
  self is :text(_) | :digest(_) | :link(_) and self == other
}
