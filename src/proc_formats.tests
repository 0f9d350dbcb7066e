const stat_tail = "7 20 20 0 -1 4194304 82 0 0 0 0 0 0 0 20 0 1 0 5150 2654208 227 0\n"

test "a process's name can't forge its other fields" {
  name = each("pagerd", "", "a) Z 1 (b", "two\nlines")
  expect parse_stat("20 ({name}) S {stat_tail}")
    == Process { pid: 20, parent: 7, name: name.bytes, start_time: 5150 }
}

test "only a process that's at work, or waiting for some, is taken to be running" {
  letter = each("R", "S", "D", "T", "t", "X", "Z", "P", "I")  // These are all that Linux has.
  expect (parse_stat("20 (a) {letter} {stat_tail}")?.state == :running) == "RSDI".contains(letter)
}

expect parse_stat("20 (a) Z {stat_tail}")?.state == :ended
expect parse_stat("20 (a) T {stat_tail}")?.state == :stopped
expect parse_stat(each("", "20 (a", "20 (a) S 7")) is none
expect parse_uptime("67.32 188.29\n") == 67320ms
expect parse_uptime(each("", "67 188", "67.3 188.29", "-1.00 0.00")) is none
expect parse_command("mapd\0--site\0north\0") == "mapd --site north".bytes

expect parse_descriptor_info("pos:\t0\nflags:\t0100001\nmnt_id:\t28\nino:\t3\n")
  == DescriptorInfo { flags: 0o100001, mount_id: 28, inode: 3 }

expect parse_descriptor_info("pos:\t0\n") is none

test "the flags say which ends a descriptor holds" {
  (flags, ends) = each(
    (0o2000000, (true, false)),
    (0o4001, (false, true)),
    (0o100002, (true, true)),
    (0o10000000, (false, false)),
  )

  info = DescriptorInfo { flags, mount_id: none, inode: none }
  expect (info.can_read(), info.can_write()) == ends
}

test "each mapped file is listed once, and plain memory isn't" {
  maps = """
    00400000-00401000 r--p 00000000 fe:01 77      /opt/county maps/mapd
    00401000-00402000 r-xp 00001000 fe:01 77      /opt/county maps/mapd
    01a00000-01b00000 rw-p 00000000 00:00 0       [heap]
    7f000000-7f001000 rw-p 00000000 00:00 0\u{20}
    7f001000-7f002000 rw-s 00000000 00:0e 9       anon_inode:[io_uring]
    7f002000-7f003000 rw-s 00000000 00:01 18446744073709551615 /a\\012b (deleted)
    """

  files = parse_maps(maps) else panic("the sample is valid")
  expect files.map((key, path) => (key.device.name(), key.inode, path.utf8_lossy()))
    == [("254:1", 77, "/opt/county maps/mapd"), ("0:1", -1, "/a\nb (deleted)")]
}

test "no contents make a parser panic" (contents: List<u8>) {
  _ = parse_stat(contents)
  _ = parse_uptime(contents)
  _ = parse_command(contents)
  _ = parse_descriptor_info(concat(["flags:", contents]))
  _ = parse_maps(concat(["0-1 r--p 0 8:1 ", contents]))
}
