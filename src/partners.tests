import ./machine { Process }

// 10 runs the wrapper 11, which runs the copy 12, which has the worker 13. 10 also runs 14.
fn partners_of(holder: Pid, readers: [Pid], writers: [Pid], copies: [Pid] = [12]) -> List<Pid>? {
  family = [(10, 0), (11, 10), (12, 11), (13, 12), (14, 10)]
  processes = Map.of(family, ((pid, parent)) => (pid, Process { pid, parent, name: [] }))
  role = Role { name: "paging", needs: 1, copies: Set.of(copies) }
  filter = PartnerFilter.new(processes, [role], tool: 99, counts_all_pipes: false)
  (way, near, far) = if readers.has(holder) {
    (Way.reading, readers, writers)
  } else {
    (Way.writing, writers, readers)
  }

  filter.counted(HeldEnd { holder, way, near: Set.of(near), far: Set.of(far), statement: "" })
}

expect partners_of(10, [10], [11, 12, 13]) is none
expect partners_of(10, [10], [12, 14]) == [14]
expect partners_of(12, [10], [11, 12, 13]) == [10]
expect partners_of(12, [12], [13]) == [13]
expect partners_of(10, [10], [12], copies: [10, 12]) == [12]

// The tool is nobody's partner.
expect partners_of(10, [10], [99]) is none
expect partners_of(12, [14, 99], [12]) == [14]
