// How long to keep reading a process that keeps changing.
//
// /proc shows nothing in one instant, so each part of a process is read until it can be believed.
// - A link's name: until it's shown to be its own file's (src/links.stet).
// - The descriptors: until each leads to the same file before a listing and after it
//   (src/descriptors.stet).
// - The mappings: until they show the same files twice running (src/survey.stet).
// - The calls: until the tables of connections explain each socket, or it has outlasted their
//   reading (src/calls.stet).
// - The holders of a pipe or a socket: until none of them has lost the descriptor that it was found
//   by (src/descriptor_index.stet).

// How often to look at one thing before giving up.
pub const max_looks = 100

// How often the tables of connections are read again for one process. It's lower, since each
// reading is of every table on the machine.
pub const max_table_readings = 10
