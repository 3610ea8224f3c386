fn station() -> Sample {
  processes: List<ProcessSample> = [
    ProcessSample { pid: 7, name: "news" },
    ProcessSample { pid: 8, name: "news" },
    ProcessSample { pid: 9, name: "7" },
    ProcessSample { pid: 10, name: "deck:1" },
    ProcessSample { pid: 11, name: "on\tair:" },
    ProcessSample { pid: 12, name: "" },
    ProcessSample { pid: 404, failure: :fdinfo(:missing) },
  ]

  Sample { processes, finished_at: 0 }
}

// Lists the id of each process that is protected, and each descriptor that is by its number.
fn marked_by(asked_for: [Text]) -> Text {
  var marked = List<Text>()
  for process in mark(station(), asked_for).processes {
    if process.is_protected { marked.push("{process.pid}") }
    for fd in process.protected_fds { marked.push("{process.pid}:{fd}") }
  }

  marked.join(" ")
}

test "a name covers every process that has it, and digits alone are an id" {
  expect marked_by([]) == ""
  expect marked_by(["news"]) == "7 8"
  expect marked_by(["7"]) == "7"
  expect marked_by(["404", "012"]) == "12 404"
}

test "a final colon and digits narrow it to a descriptor" {
  expect marked_by(["news:3"]) == "7:3 8:3"
  expect marked_by(["8:3", "8:03", "8:0"]) == "8:3 8:0"
  expect marked_by(["deck:1:4"]) == "10:4"
  expect marked_by(["7", "7:3"]) == "7 7:3"
}

test "a name is matched as the report shows it" { expect marked_by(["on�air:"]) == "11" }

test "what is empty or matches nothing is refused by name" {
  huge = "9".repeat(20)
  bad: List<Text> = ["", ":3", "new", "News", "news:", "news:-3", "deck:1", "+7", "6", "6:3"]
  for what in bad + [huge, "news:{huge}"] {
    expect marked_by(["news", what, "nobody"]) fails NoMatch { what }
  }
}
