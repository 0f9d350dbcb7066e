// How often a name that doesn't lead to its file is read, if it stays the same. That's once, and
// then as often in each round of `holds_still` as the round's number.
pub const readings_of_stray_name = 1 + rounds * (rounds + 1) / 2
