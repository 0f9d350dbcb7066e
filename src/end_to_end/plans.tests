// The plans that tests of several subjects share. `no_disks` means that every file's reliance on
// its file system is struck out, and `a_and_b` that paging's copies are named pagera and pagerb.

pub const paging = "role paging needs 1\nname pagerd\n"

pub const feed_role = "role feed needs 1\nname feed\n"

pub const feed_then_paging = "role feed needs 1\nname feed\n{paging}"

// The fake pipes have names, and so a file system, which most tests aren't about.
pub const paging_no_disks = "{paging}strike * is on file system *\n"

pub const paging_then_feed_no_disks = "{paging_no_disks}role feed needs 1\nname feed\n"

pub const a_and_b_no_disks =
  "role paging needs 1\nname pagera\nname pagerb\nstrike * is on file system *\n"

pub const a_and_b_then_feed_no_disks = "{a_and_b_no_disks}role feed needs 1\nname feed\n"
