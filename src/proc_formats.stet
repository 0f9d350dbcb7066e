// The formats of the files in /proc, as proc(5) gives them. A parser returns none for a file that
// it doesn't understand.
import ./machine { FileKey, Process, State }
import ./mounts { Device }

// A name may hold spaces, newlines and parentheses, so it runs to the last ')' in the file.
pub fn parse_stat(contents: [u8]) -> Process? {
  (pid, some(rest)) = contents.cut('(') else return none
  (name, some(numbers)) = rest.cut_last(')') else return none
  fields = numbers.words().list()
  Process {
    pid: try pid.trim().to_int(),
    parent: try (try fields.get(1)).to_int(),
    name,
    state: state_of(try (try fields.get(0)).first()),
    start_time: try (try fields.get(19)).to_int(),
  }
}

table state_of(letter: u8) -> State {
  'Z' or 'X' or 'x' => :ended
  'T'               => :stopped
  else              => :running
}

// Returns the arguments with a space between each two.
pub fn parse_command(contents: [u8]) -> List<u8> { copy contents.replace("\0", " ").trim_end() }

// From /proc/PID/fdinfo/FD. Kernels before 3.15 give no mount.
pub data DescriptorInfo { flags: Int, mount_id: Int? }

pub fn parse_descriptor_info(contents: [u8]) -> DescriptorInfo? {
  DescriptorInfo {
    flags: try (try field(contents, "flags:")).parse_digits(8),
    mount_id: field(contents, "mnt_id:")?.to_int(),
  }
}

fn field(contents: [u8], name: Str) -> [u8]? {
  line = try contents.split('\n').first_where(each_line => each_line.starts_with(name))
  line[name.size..].trim()
}

// Returns the path of each file in /proc/PID/maps. A deleted file's ends in " (deleted)".
pub fn parse_maps(contents: [u8]) -> Map<FileKey, List<u8>>? {
  var files = Map<FileKey, List<u8>>()
  for line in contents.split('\n') {
    if line.is_empty() { continue }
    [_, _, _, device, inode, name, ..] = line.words().list() else continue
    if not name.starts_with("/") { continue }  // The heap, a stack or a kernel object.

    key = FileKey {
      device: try Device.parse(device, is_hex: true),
      inode: Int.wrap(try inode.to_u64()),
    }

    if not files.has(key) {
      files[key] = line[try line.find('/')..].replace("\\012", "\n")
    }
  }

  files
}
