// Whose story is open.

// Each case holds an index into one of the atlas's lists.
pub type Subject = place(Size) | lake(Size) | bridge(Size)

pub var subject: Subject? = none

pub fn open(chosen: Subject) { @subject = chosen }
pub fn close() { @subject = none }
