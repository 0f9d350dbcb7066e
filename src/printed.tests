// Reads a report back, as the administrator would. A line that it doesn't expect fails the test.

pub data Assumption { source: Text, statement: Text, is_struck: Bool }
pub data Member { label: Text, is_named: Bool = false, evidence: List<Assumption> = [] }
pub data Group { lost: List<Text>, members: List<Member> = [] }

// `leaves` is as in "paging with 0 (needs 1)".
pub data Single { leaves: Text, group: Group }
pub data Pair { leaves: Text, first: Group, second: Group }

pub data Printed {
  roles: List<Text>,
  reliances: List<Assumption>,
  singles: List<Single>,
  pairs: List<Pair>,
  groups: List<Group>,  // those of the pairs, in the order of their numbers
  accepted: List<Text>,
  strikes: List<Text>,
  warnings: List<Text>,
  summary: List<Text>,
}

pub fn Printed.of(report: Str) -> Printed {
  titles = [
    "Roles", "Reliances", "Single failures", "Paired failures", "Accepted", "Struck out",
    "Warnings",
  ]
  var sections = List.filled(titles.size, List<Text>()), summary = List<Text>(), current = -1
  for line in report.lines().filter(line => not line.is_empty()) {
    if line.strip_prefix("  ") is some(rest) {
      sections[current].push(rest)
    } else if titles.find(line) is some(at) {
      expect at > current
      current = at
    } else {
      summary.push(line)
    }
  }

  (pairs, groups) = read_pairs(sections[3])
  Printed {
    roles: sections[0],
    reliances: sections[1].map(read_assumption),
    singles: read_singles(sections[2]),
    pairs,
    groups,
    accepted: sections[4],
    strikes: sections[5],
    warnings: sections[6],
    summary,
  }
}

// The labels of the single failures, sorted, and with any repeats.
pub fn Printed.single_labels(self) -> List<Text> {
  @singles.flat_map(single => single.group.labels()).sorted()
}

// The same for the pairs, each of which is in order too.
pub fn Printed.pair_labels(self) -> List<(Text, Text)> {
  var found = List<(Text, Text)>()
  for pair in @pairs {
    for a in pair.first.labels() {
      for b in pair.second.labels() {
        found.push(if a < b { (a, b) } else { (b, a) })
      }
    }
  }

  found.sorted()
}

pub fn Group.labels(self) -> List<Text> { @members.map(member => member.label) }

fn read_singles(lines: [Text]) -> List<Single> {
  var singles = List<Single>(), at = 0
  while at < lines.size {
    leaves = between(lines[at], "Losing any one of these leaves ", ".")
    at += 1
    singles.push(Single { leaves, group: read_group(lines, edit at, "Each") })
  }

  singles
}

fn read_pairs(lines: [Text]) -> (List<Pair>, List<Group>) {
  pair_count = lines.count(line => line.starts_with("Losing "))
  var groups = List<Group>(), at: Int = pair_count
  while at < lines.size {
    groups.push(read_group(lines, edit at, "Each in group {groups.size + 1}"))
  }

  pairs = lines[..pair_count].map(line => {
    (numbers, leaves) = split(between(line, "Losing one from group ", "."), " leaves ")
    (first, second) = split(numbers, " and one from group ")
    Pair { leaves, first: numbered(groups, first), second: numbered(groups, second) }
  })

  (pairs, groups)
}

fn numbered(groups: [Group], number: Str) -> Group {
  groups[(number.to_int() else panic("{number} isn't a group's number")) - 1]
}

fn read_group(lines: [Text], edit at: Int, subject: Str) -> Group {
  lost = between(lines[at], "{subject} takes down ", ":").split_text(", ").map(title => "{title}")
  var group = Group { lost }
  at += 1
  while lines.get(at) is some(line) and line.starts_with("  ") {
    if line.strip_prefix("    ") is some(reason) {
      edit member = group.members[group.members.size - 1]
      if reason == "named in the plan" {
        member.is_named = true
      } else {
        member.evidence.push(read_assumption(reason))
      }
    } else {
      group.members.push(Member { label: line[2..] })
    }

    at += 1
  }

  group
}

// Every link has to be marked as assumed.
fn read_assumption(line: Str) -> Assumption {
  (source, statement) = split(between(line.trim_prefix("struck out, "), "assumed from ", ""), ": ")
  Assumption { source, statement, is_struck: line.starts_with("struck out, ") }
}

fn between(line: Str, front: Str, back: Str) -> Text {
  line.strip_prefix(front)?.strip_suffix(back) else panic("expected {front}…{back}, not {line}")
}

fn split(line: Str, separator: Str) -> (Text, Text) {
  (before, some(after)) = line.cut_text(separator) else panic("expected {separator} in {line}")
  (before, after)
}
