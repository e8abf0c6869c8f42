// What people call a site, a machine or a plan. Two names are the same only if they match exactly.
pub type Name = Text where 1 <= it.char_count() <= 80, "must have 1 to 80 characters"

pub fn are_distinct(names: [Text]) -> Bool { Set.of(names).size == names.size }

expect are_distinct(["Block A", "Block B"]) and not are_distinct(["School", "Flats", "School"])
