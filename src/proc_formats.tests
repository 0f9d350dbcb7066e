const stat_tail = "7 20 20 0 -1 4194304 82 0 0 0 0 0 0 0 20 0 1 0 5150 2654208 227 0\n"

test "a process's name can't forge its other fields" {
  name = each("pagerd", "", "a) Z 1 (b", "two\nlines")
  expect parse_stat("20 ({name}) S {stat_tail}")
    == Process { pid: 20, parent: 7, name: name.bytes, start_time: 5150 }
}

expect parse_stat("20 (a) Z {stat_tail}")?.state == :ended
expect parse_stat("20 (a) T {stat_tail}")?.state == :stopped
expect parse_stat(each("", "20 (a", "20 (a) S 7")) is none
expect parse_command("mapd\0--site\0north\0") == "mapd --site north".bytes

test "no contents make a parser panic" (contents: List<u8>) {
  _ = parse_stat(contents)
  _ = parse_command(contents)
}
