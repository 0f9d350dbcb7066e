fn sample() -> List<Mount> {
  parse("""
    20 1 8:1 / / rw,relatime shared:1 - ext4 /dev/sda1 rw
    21 20 8:17 /maps /opt/maps rw - xfs /dev/sdb1 rw
    22 20 8:17 / /srv/county\\040data rw shared:2 master:3 - xfs /dev/sdb1 rw
    23 20 0:40 / /home rw - tmpfs  rw
    24 23 0:41 /@home /home rw - btrfs /dev/sdc rw

    """)
    else panic("the sample is valid")
}

fn device(major: Int, minor: Int) -> Device { Device { major, minor } }

expect Device.unpack(0xfe00) == device(254, 0)
expect Device.unpack(0x1231_0345) == device(0x103, 0x12345)
expect Device.parse("fe:1a", is_hex: true) == device(254, 26)

expect parse(each("20 1 8:1 / /", "x 1 8:1 / / rw - ext4 a rw", "20 1 8 / / rw - ext4 a rw"))
  is none

test "a file system is known by its whole mount, and not by a bind mount" {
  mounts = sample()
  view = View { ours: mounts, theirs: [] }
  expect view.mount_of(device(8, 17))?.point == "/srv/county data".bytes
  expect view.mount_of(device(8, 99)) is none
}

test "subvolumes of btrfs are one file system" {
  mounts = sample()
  view = View { ours: [], theirs: mounts }
  expect view.mount_with_id(24)?.device == device(0, 41)
  expect holding(mounts, "/home/ann")?.device == device(0, 41)
  expect holding(mounts, "/homework")?.device == device(8, 1)
}

test "a mount that has been detached isn't taken for another" {
  mounts = sample()
  view = View { ours: mounts, theirs: mounts }
  expect view.mount_with_id(99) is none
}

test "an overlay lists its layers" {
  line = "30 1 0:50 / / rw - overlay overlay rw,lowerdir=/a:/b\\040c::/d,upperdir=/up,workdir=/w"
  mount = parse_line(line) else panic("the sample is valid")
  expect mount.layers.map(layer => layer.utf8_lossy()) == ["/a", "/b c", "/d", "/up"]
}

test "no contents make the parser panic" (contents: List<u8>) {
  _ = parse(concat(["20 1 8:1 / ", contents, " rw - ext4 a rw"]))
}
