// Who did something, by name, and when.
pub data Mark { person: Text, at: Moment }
