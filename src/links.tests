import exec { FakeExec, FakeStreams, Script, Scripts }

with Exec, Scripts = FakeExec.new(), Net = FakeStreams.new()

const listing = """
  total 0
  lrwx------ 1 0 0 64 Jan  8 16:20 10 -> anon_inode:[timerfd]
  lr-x------ 1 0 0 64 Jan  8  2026 3 -> /tmp/a?b 4 -> c (deleted)
  lr-x------ 1 0 0 64 Jan  8 16:20 5
  l????????? ? ? ?  ?            ? 6

  """

test "each link that ls could read is found, even if it failed on others" {
  Exec.register("/bin/ls", Script { code: each(0, 1), steps: [:stdout(listing)] })
  expect Links.targets(7)
    == :ok(Map.of_pairs([(10, "anon_inode:[timerfd]"), (3, "/tmp/a?b 4 -> c (deleted)")]))
  expect Exec.calls == [["/bin/ls", "-lnq", "/proc/7/fd"]]
}

test "a process may have no descriptors" {
  Exec.register("/bin/ls", Script { steps: [:stdout("total 0\n")] })
  expect Links.targets(7) == :ok(Map())
}

test "there's no list if ls can't be run, or fails on the whole folder" {
  Exec.register("/bin/ls", each(Script { runnable: false }, Script { code: 2 }))
  expect Links.targets(7) == :failed
}
