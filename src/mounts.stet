// Mount tables, and which file system holds a file.

// The number that the kernel gives a file system. Bind mounts of one file system share it.
pub data Device { major: Int, minor: Int }

pub fn Device.name(self) -> Text { "{@major}:{@minor}" }

// Unpacks the st_dev of a stat.
pub fn Device.unpack(packed: Int) -> Device {
  Device { major: (packed >> 8) & 0xfff, minor: (packed & 0xff) | ((packed >> 12) & 0xfff00) }
}

// Reads "8:1". It's in decimal in mountinfo, and in hexadecimal in maps.
pub fn Device.parse(text: [u8], is_hex: Bool = false) -> Device? {
  (major, some(minor)) = text.cut(':') else return none
  radix = if is_hex { 16 } else { 10 }
  Device {
    major: try u32.of(try major.parse_digits(radix)),
    minor: try u32.of(try minor.parse_digits(radix)),
  }
}

pub data Mount {
  id: Int,
  device: Device,
  is_whole: Bool,  // false for a bind mount of a part of the file system
  point: List<u8>,
  kind: List<u8>,          // such as ext4
  layers: List<List<u8>>,  // the folders that an overlay is made from
}

// Reads /proc/PID/mountinfo.
pub fn parse(contents: [u8]) -> List<Mount>? {
  var mounts = List<Mount>()
  for line in contents.split('\n') {
    if not line.is_empty() { mounts.push(try parse_line(line)) }
  }

  mounts
}

fn parse_line(line: [u8]) -> Mount? {
  (front, some(back)) = line.cut_bytes(" - ") else return none
  [id, _, device, root, point, ..] = front.split(' ').list() else return none
  [kind, _, options, ..] = back.split(' ').list() else return none
  Mount {
    id: try id.to_int(),
    device: try Device.parse(device),
    is_whole: root == "/".bytes,
    point: unescape(point),
    kind: unescape(kind),
    layers: if kind == "overlay".bytes { parse_layers(options) } else { [] },
  }
}

fn parse_layers(options: [u8]) -> List<List<u8>> {
  var layers = List<List<u8>>()
  for option in options.split(',') {
    (name, some(folders)) = option.cut('=') else continue
    if name.utf8() is some("upperdir" | "lowerdir" | "lowerdir+" | "datadir+") {
      for folder in folders.split(':') {
        if not folder.is_empty() { layers.push(unescape(folder)) }
      }
    }
  }

  layers
}

// The kernel writes a space as \040, and a few other bytes likewise.
fn unescape(field: [u8]) -> List<u8> {
  var bytes = List<u8>(), at = 0
  while at < field.size {
    if field[at] == '\\' and octal_byte(field, at + 1) is some(byte) {
      bytes.push(byte)
      at += 4
    } else {
      bytes.push(field[at])
      at += 1
    }
  }

  bytes
}

fn octal_byte(field: [u8], at: Int) -> u8? {
  u8.of(try (try field.slice(at, at + 3)).parse_digits(8))
}

// Returns the mount that `path` is under. Of two at one point, the later one covers the earlier.
pub fn holding(mounts: [Mount], path: [u8]) -> Mount? {
  mounts.filter(mount => is_within(path, mount.point)).reversed().max_by(mount => mount.point.size)
}

fn is_within(path: [u8], folder: [u8]) -> Bool {
  rest = path.strip_prefix(folder) else return false
  rest.is_empty() or rest[0] == '/' or folder.ends_with("/")
}

// The mounts that the tool sees, and those that another process does, which may be in a container.
pub data View { ours: [Mount], theirs: [Mount] }

fn View.first_where(self, is_wanted: fn(Mount) -> Bool) -> Mount? {
  @ours.first_where(is_wanted) else @theirs.first_where(is_wanted)
}

// Returns the mount by which the administrator is likeliest to know a file system.
pub fn View.mount_of(self, device: Device) -> Mount? {
  @first_where(mount => mount.device == device and mount.is_whole)
    else @first_where(mount => mount.device == device)
}

pub fn View.mount_with_id(self, id: Int) -> Mount? { @first_where(mount => mount.id == id) }
