// The formats of the files in /proc, as proc(5) gives them. A parser returns none for a file that
// it doesn't understand.
import ./machine { Process, State }

// A name may hold spaces, newlines and parentheses, so it runs to the last ')' in the file.
pub fn parse_stat(contents: [u8]) -> Process? {
  (pid, some(rest)) = contents.cut('(') else return none
  (name, some(numbers)) = rest.cut_last(')') else return none
  fields = numbers.words().list()
  Process {
    pid: try pid.trim().to_int(),
    parent: try (try fields.get(1)).to_int(),
    name,
    state: state_of(try (try fields.get(0)).first()),
    start_time: try (try fields.get(19)).to_int(),
  }
}

table state_of(letter: u8) -> State {
  'Z' or 'X' or 'x' => :ended
  'T'               => :stopped
  else              => :running
}

// Returns the arguments with a space between each two.
pub fn parse_command(contents: [u8]) -> List<u8> { copy contents.replace("\0", " ").trim_end() }
