// A label or a disruption, as it's shown.
pub type TagKind = working_day | weekend | bridge_day | school_break | holiday | disruption

pub data Tag { kind: TagKind, text: Text }

// Whether it's something that the week alone wouldn't tell you.
pub fn Tag.is_odd(self) -> Bool { @kind is not :working_day | :weekend }
