// The administrator's plan: which processes make up each role, and how many have to survive.
import glob

pub type Positive = Size where it > 0

pub data Plan {
  roles: List<PlannedRole> = [],
  strikes: List<Strike> = [],
  accepts: List<Accept> = [],
}

// A role as the plan gives it, before its copies have been looked for.
pub data PlannedRole { name: Text, needs: Positive, entries: List<Entry> = [] }

// A line that names some of a role's processes. `text` is the line as it was written.
pub data Entry { selector: Selector, line_number: Size, text: Text }
pub type Selector = pid(Positive) | pidfile(Text) | name(Text) | command(Text)

// Strikes out each assumption whose whole statement matches `pattern`.
pub data Strike { pattern: Text, line_number: Size }

pub fn Strike.matches(self, statement: Str) -> Bool { glob.matches_wildcard(@pattern, statement) }

// Accepts each single failure whose whole label matches `pattern`.
pub data Accept { pattern: Text }

pub fn is_accepted(accepts: [Accept], label: Str) -> Bool {
  accepts.any(accept => glob.matches_wildcard(accept.pattern, label))
}

pub table Problem | message: Str {
  unknown_line    | "expected role, pid, pidfile, name, command, strike or accept"
  no_value        | "something has to follow that word"
  bad_role        | "expected 'role NAME needs COUNT', with a count of 1 or more"
  repeated_role   | "there's already a role with that name"
  bad_pid         | "expected one process id"
  outside_role    | "a role line has to come first"
  empty_role      | "this role names no processes"
  no_roles        | "the plan has no roles"
}

pub data Invalid { line_number: Size, problem: Problem }

pub fn parse(text: Str) -> Plan {
  var plan = Plan {}, role_lines = List<Size>()
  lines = text.lines()
  for index, untrimmed in lines {
    line = untrimmed.trim()
    if line.is_empty() or line.starts_with("#") { continue }

    line_number = index + 1
    plan.add(line, line_number) catch problem { fail Invalid { line_number, problem } }
    if plan.roles.size > role_lines.size { role_lines.push(line_number) }
  }

  if plan.roles.is_empty() {
    fail Invalid { line_number: max(lines.size, 1), problem: :no_roles }
  }

  if plan.roles.find_where(role => role.entries.is_empty()) is some(at) {
    fail Invalid { line_number: role_lines[at], problem: :empty_role }
  }

  plan
}

fn Plan.add(edit self, line: Str, line_number: Size) {
  keyword_size = line.find_in(ascii_set(" \t")) else line.size
  keyword = line[..keyword_size]
  value = line[keyword_size..].trim()
  if keyword == "role" { return @add_role(value) }
  if keyword == "accept" { return @accepts.push(Accept { pattern: required(value) }) }
  if keyword == "strike" {
    return @strikes.push(Strike { pattern: required(value), line_number })
  }

  selector = parse_selector(keyword, value)
  if @roles.is_empty() { fail Problem.outside_role }
  @roles[@roles.size - 1].entries.push(Entry { selector, line_number, text: line })
}

fn Plan.add_role(edit self, value: Str) {
  [name, "needs", count] = value.words().list() else fail Problem.bad_role
  needs = parse_positive(count) else fail Problem.bad_role
  if @roles.any(role => role.name == name) { fail Problem.repeated_role }
  @roles.push(PlannedRole { name, needs })
}

fn parse_selector(keyword: Str, value: Str) -> Selector {
  match keyword {
    "pid" => :pid(parse_positive(value) else fail Problem.bad_pid)
    "pidfile" => :pidfile(required(value))
    "name" => :name(required(value))
    "command" => :command(required(value))
    else => fail Problem.unknown_line
  }
}

fn required(value: Str) -> Str {
  if value.is_empty() { fail Problem.no_value } else { value }
}

pub fn parse_positive(digits: [u8]) -> Positive? { Positive.of(try digits.parse_digits(10)) }
