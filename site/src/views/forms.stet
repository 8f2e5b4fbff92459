// What the subject's form and the room's form share.

// A browser takes spaces for an answer to a required field, unless it has this pattern.
pub const not_blank = `.*\S.*`

pub const outdated =
  "Another tab has changed this since the form was opened. Cancel, and open it again."
