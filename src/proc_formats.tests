const stat_tail = "7 20 20 0 -1 4194304 82 0 0 0 0 0 0 0 20 0 1 0 5150 2654208 227 0\n"

test "a process's name can't forge its other fields" {
  name = each("pagerd", "", "a) Z 1 (b", "two\nlines")
  expect parse_stat("20 ({name}) S {stat_tail}")
    == Process { pid: 20, parent: 7, name: name.bytes, start_time: 5150 }
}

test "only a process that's at work, or waiting for some, is taken to be running" {
  letter = each("R", "S", "D", "T", "t", "X", "Z", "P", "I")  // These are all that Linux has.
  expect (parse_stat("20 (a) {letter} {stat_tail}")?.state == :running) == "RSDI".contains(letter)
}

expect parse_stat("20 (a) Z {stat_tail}")?.state == :ended
expect parse_stat("20 (a) T {stat_tail}")?.state == :stopped
expect parse_stat(each("", "20 (a", "20 (a) S 7")) is none
expect parse_uptime("67.32 188.29\n") == 67320ms
expect parse_uptime(each("", "67 188", "67.3 188.29", "-1.00 0.00")) is none
expect parse_command("mapd\0--site\0north\0") == "mapd --site north".bytes

expect parse_descriptor_info("pos:\t0\nflags:\t0100001\nmnt_id:\t28\nino:\t3\n")
  == DescriptorInfo { flags: 0o100001, mount_id: 28, inode: 3 }

expect parse_descriptor_info("pos:\t0\n") is none

test "the flags say which ends a descriptor holds" {
  (flags, ends) = each(
    (0o2000000, (true, false)),
    (0o4001, (false, true)),
    (0o100002, (true, true)),
    (0o10000000, (false, false)),
  )

  info = DescriptorInfo { flags, mount_id: none, inode: none }
  expect (info.can_read(), info.can_write()) == ends
}

test "each mapped file is listed once, and plain memory isn't" {
  maps = """
    00400000-00401000 r--p 00000000 fe:01 77      /opt/county maps/mapd
    00401000-00402000 r-xp 00001000 fe:01 77      /opt/county maps/mapd
    01a00000-01b00000 rw-p 00000000 00:00 0       [heap]
    7f000000-7f001000 rw-p 00000000 00:00 0\u{20}
    7f001000-7f002000 rw-s 00000000 00:0e 9       anon_inode:[io_uring]
    7f002000-7f003000 rw-s 00000000 00:01 18446744073709551615 /a\\012b (deleted)
    """

  files = parse_maps(maps) else panic("the sample is valid")
  expect files.map((key, path) => (key.device.name(), key.inode, path.utf8_lossy()))
    == [("254:1", 77, "/opt/county maps/mapd"), ("0:1", -1, "/a\nb (deleted)")]
}

test "no contents make a parser panic" (contents: List<u8>) {
  _ = parse_stat(contents)
  _ = parse_uptime(contents)
  _ = parse_command(contents)
  _ = parse_descriptor_info(concat(["flags:", contents]))
  _ = parse_maps(concat(["0-1 r--p 0 8:1 ", contents]))
}

const tcp_heading =
  "  sl  local_address rem_address   st tx_queue rx_queue tr tm->when retrnsmt   uid"

fn tcp_line(local: Str, remote: Str, state: Str, inode: Int) -> Text {
  "   0: {local} {remote} {state} 00000000:00000000 00:00000000 00000000  1000        0 {inode} 1 0\n"
}

fn endpoint(text: Str) -> Endpoint { addr.parse_endpoint(text) else panic("{text} is no address") }

test "listeners and connections are read from the TCP table" {
  lines = tcp_line("00000000:1538", "00000000:0000", "0A", 2136)
    + tcp_line("0100007F:9C40", "0900000A:1538", "02", 0)
  expect parse_tcp("{tcp_heading}\n{lines}") == [
    TcpSocket {
      local: endpoint("0.0.0.0:5432"),
      remote: endpoint("0.0.0.0:0"),
      is_listening: true,
      inode: 2136,
    },
    TcpSocket {
      local: endpoint("127.0.0.1:40000"),
      remote: endpoint("10.0.0.9:5432"),
      is_listening: false,
      inode: 0,
    },
  ]
}

test "an IPv6 address is shown in its shortest form, and a mapped one as IPv4" {
  (digits, shown) = each(
    ("00000000000000000000000001000000", "[::1]:5432"),
    ("B80D0120000000000000000009AB0000", "[2001:db8::ab09]:5432"),
    ("B80D0120000000000000010001000000", "[2001:db8::1:0:0:1]:5432"),
    ("0000000000000000FFFF00000100007F", "127.0.0.1:5432"),
  )

  expect parse_endpoint("{digits}:1538").map(found => "{found}") == shown
}

test "a TCP table that isn't understood is refused" {
  local = each("0100007F", "0100007:1538", "01007F:1538", "0100007F:11538", "local:1538", "")
  expect parse_tcp(tcp_line(local, "0100007F:1538", "01", 7)) is none
}

test "only a Unix socket that's connected and has no name is listed" {
  contents = """
    Num       RefCount Protocol Flags    Type St Inode Path
    0000000013e61b45: 00000003 00000000 00000000 0001 03  2132
    0000000013e61b46: 00000003 00000000 00000000 0001 03  2133 /run/db.sock
    0000000013e61b47: 00000002 00000000 00010000 0001 01  2134 @two
    lines
    0000000013e61b48: 00000002 00000000 00000000 0001 01  2135
    0000000013e61b49: 00000002 00000000 00000000 0002 03 1002136
    """

  expect parse_unnamed_unix(contents) == [2132, 1002136]
}

test "no table of sockets makes a parser panic" (contents: List<u8>) {
  _ = parse_tcp(contents)
  _ = parse_endpoint(contents)
  _ = parse_unnamed_unix(contents)
}
