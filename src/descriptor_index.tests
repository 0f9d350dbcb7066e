import io
import server/scenarios
import ./fake_proc { deny, open, open_pipe, start }

// Prints what the index knows of the pipe /shared/log.
fn print_ends() -> u8 {
  {
    found = proc.follow("/shared/log") else panic("the pipe was made")
    var index = DescriptorIndex.scan()
    ends = index.pipe_holders(proc.key_of(found))
    Console.print("{ends.readers.keys()} {ends.writers.keys()} {index.is_complete}")
  } catch e {
    return io.report(1, "{e}")
  }

  0
}

fn with_pipe(scene: fn()) {
  scenarios.run(print_ends, autostart: false, () => {
    for pid in [1, 101, 102, 103] { start(pid, "service") }
    open_pipe(101, 1, "log", :writing)
    open_pipe(102, 1, "log", :writing)
    open_pipe(103, 0, "log", :reading)
    open_pipe(1, 0, "other", :reading)
    open(1, 3, "/east/notes")
    scene()
  })
}

test "each end's holders are found" with scenarios {
  with_pipe(() => {
    expect scenarios.run_command("").stdout == "[103] [101, 102] true\n"
  })
}

test "a process that can't be read makes the index incomplete" with scenarios {
  path = each("/proc/1/stat", "/proc/1/fd", "/proc/1/fdinfo/3")
  with_pipe(() => {
    deny(path)
    expect scenarios.run_command("").stdout == "[103] [101, 102] false\n"
  })
}

test "a descriptor with the pipe's inode that can't be followed makes the index incomplete"
    with scenarios {
  with_pipe(() => {
    fake_proc.write("/proc/102/fdinfo/1", "flags:\t01\nino:\t{fake_proc.pipe_inode("log")}\n")
    expect scenarios.run_command("").stdout == "[103] [101, 102] true\n"
    deny("/proc/102/fd/1")
    expect scenarios.run_command("").stdout == "[103] [101] false\n"
  })
}

test "a file with the pipe's inode number isn't taken for it" with scenarios {
  with_pipe(() => {
    fake_proc.write("/proc/1/fdinfo/3", "flags:\t02\nino:\t{fake_proc.pipe_inode("log")}\n")
    expect scenarios.run_command("").stdout == "[103] [101, 102] true\n"
  })
}
