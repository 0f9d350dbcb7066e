// The formats of the files in /proc, as proc(5) gives them. A parser returns none for a file that
// it doesn't understand.
import addr { Endpoint }
import codec
import ./machine { FileKey, Process, State }
import ./mounts { Device }

// A name may hold spaces, newlines and parentheses, so it runs to the last ')' in the file.
pub fn parse_stat(contents: [u8]) -> Process? {
  (pid, some(rest)) = contents.cut('(') else return none
  (name, some(numbers)) = rest.cut_last(')') else return none
  fields = numbers.words().list()
  Process {
    pid: try pid.trim().to_int(),
    parent: try (try fields.get(1)).to_int(),
    name,
    state: state_of(try (try fields.get(0)).first()),
    start_time: try (try fields.get(19)).to_int(),
  }
}

table state_of(letter: u8) -> State {
  'Z' or 'X' or 'x' => :ended
  'T' or 't' or 'P' => :stopped
  else              => :running
}

// /proc/uptime begins with the seconds since the boot, to two places.
pub fn parse_uptime(contents: [u8]) -> Duration? {
  (seconds, some(hundredths)) = contents.cut(' ').0.cut('.') else return none
  if hundredths.size != 2 { return none }
  1s * (try seconds.parse_digits(10)) + 10ms * (try hundredths.parse_digits(10))
}

// Returns the arguments with a space between each two.
pub fn parse_command(contents: [u8]) -> List<u8> { copy contents.replace("\0", " ").trim_end() }

// Returns the first file name in a command line that begins with `start`. A script's comes after
// its interpreter's.
pub fn find_name(contents: [u8], start: [u8]) -> List<u8>? {
  names = contents.split('\0').map(argument => argument.cut_last('/').1 else argument)
  copy try names.first_where(name => name.starts_with(start))
}

// From /proc/PID/fdinfo/FD. Older kernels give no mount or inode.
pub data DescriptorInfo { flags: Int, mount_id: Int?, inode: Int? }

const access_mode = 0o3
const read_only = 0
const write_only = 1
const read_write = 2
const path_only = 0o10000000  // O_PATH, which only names the file

pub fn DescriptorInfo.can_read(self) -> Bool { @has_mode(read_only) or @has_mode(read_write) }
pub fn DescriptorInfo.can_write(self) -> Bool { @has_mode(write_only) or @has_mode(read_write) }

fn DescriptorInfo.has_mode(self, mode: Int) -> Bool { (@flags & (access_mode | path_only)) == mode }

pub fn parse_descriptor_info(contents: [u8]) -> DescriptorInfo? {
  DescriptorInfo {
    flags: try (try field(contents, "flags:")).parse_digits(8),
    mount_id: field(contents, "mnt_id:")?.to_int(),
    inode: field(contents, "ino:")?.to_u64().map(inode => Int.wrap(inode)),
  }
}

fn field(contents: [u8], name: Str) -> [u8]? {
  line = try contents.split('\n').first_where(each_line => each_line.starts_with(name))
  line[name.size..].trim()
}

// Returns the path of each file in /proc/PID/maps. A deleted file's ends in " (deleted)".
pub fn parse_maps(contents: [u8]) -> Map<FileKey, List<u8>>? {
  var files = Map<FileKey, List<u8>>()
  for line in contents.split('\n') {
    if line.is_empty() { continue }
    [_, _, _, device, inode, name, ..] = line.words().list() else continue
    if not name.starts_with("/") { continue }  // The heap, a stack or a kernel object.

    key = FileKey {
      device: try Device.parse(device, is_hex: true),
      inode: Int.wrap(try inode.to_u64()),
    }

    if not files.has(key) {
      files[key] = line[try line.find('/')..].replace("\\012", "\n")
    }
  }

  files
}

// A line of /proc/PID/net/tcp or tcp6. The inode is 0 if no descriptor leads to the socket, as
// before it's accepted or after it's closed.
pub data TcpSocket { local: Endpoint, remote: Endpoint, is_listening: Bool, inode: Int }

const listening_state = "0A"

pub fn parse_tcp(contents: [u8]) -> List<TcpSocket>? {
  var sockets = List<TcpSocket>()
  for line in contents.split('\n') {
    if line.is_empty() or line.trim_start().starts_with("sl ") { continue }
    [_, local, remote, state, _, _, _, _, _, inode, ..] = line.words().list() else return none
    sockets.push(TcpSocket {
      local: try parse_endpoint(local),
      remote: try parse_endpoint(remote),
      is_listening: state == listening_state.bytes,
      inode: try inode.parse_digits(10),
    })
  }

  sockets
}

// The kernel prints each four bytes of an address as one number, so on a little-endian processor
// they're in reverse.
fn parse_endpoint(text: [u8]) -> Endpoint? {
  (digits, some(port)) = text.cut(':') else return none
  var bytes = List<u8>()
  printed = try codec.from_hex(digits)
  for word in printed.chunks(4) { bytes.append(word.reversed()) }
  address = try addr.from_bytes(bytes)
  Endpoint { address: address.unmapped(), port: try u16.of(try port.parse_digits(16)) }
}

// Returns the inodes of the sockets in /proc/PID/net/unix that are connected and have no name. A
// name may hold a newline, so a line that isn't understood is taken for the rest of one.
pub fn parse_unnamed_unix(contents: [u8]) -> List<Int> {
  contents.split('\n').filter_map(line => {
    [_, _, _, _, _, state, inode] = line.words().list() else return none
    if state == connected_state.bytes { inode.parse_digits(10) } else { none }
  })
}

const connected_state = "03"
