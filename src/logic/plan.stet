// A building as its superintendent describes it.

// What a building, a part or an apartment is called.
pub type Name = Text where not it.is_blank() and it.size <= 80, "must have 1 to 80 bytes"
