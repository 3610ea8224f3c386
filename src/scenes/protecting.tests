// Scenes about --protect, and the verdicts.
import server/scenarios { CommandResult, run_command }
import ../fake_proc { timer_due_in }
import ../main { on_a_machine }
import ../printed { effects, printed_rows, quietest_title }
import ./station {
  Judged, both, judged, out_of_turn, run_at, start_news_and_song, start_station, t,
}

test "only a protected timer's effect has the mark" with scenarios {
  on_a_machine(() => {
    start_station(news: [timer_due_in(t + 120.5s, :wall, every: 1h)], music: [
      timer_due_in(t + 100.5s, :monotonic, every: 3m),
      timer_due_in(t - 1s, :monotonic),
    ])
    expect effects(run_at(t, "--step 45s --protect news").stdout)
      == ["45s early; protected", "on time", "fires before the change"]
    expect effects(run_at(t, "--step 45s --protect 32:4").stdout)
      == ["45s early", "on time", "fires before the change; protected"]
  })
}

test "a --protect that is empty or matches no given process is refused" with scenarios {
  (what, shown) = each(("new", "new"), ("", `""`), ("7", "7"))
  on_a_machine(() => {
    start_station(news: [timer_due_in(t + 1000.5s, :wall, every: 1h)])
    start_news_and_song()  // Process 7 is running, but isn't given.
    stderr = "clockchange: --protect {shown} matches no given process\n"
    expect run_at(t, "--step 5s --protect={what}") == CommandResult { exit_code: 2, stderr }
  })
}

test "the news isn't started ahead of the last song" with scenarios {
  on_a_machine(() => {
    start_station(news: [timer_due_in(t + 120.5s, :wall, every: 1h)], music: [
      timer_due_in(t + 100.5s, :monotonic, every: 3m),
    ])
    expect judged("--step 45s {both}")
      == Judged { window: (121, 280), then: "safe", proposed: out_of_turn, exit_code: 4 }
    expect judged("--step 45s --protect news")
      == Judged { window: (0, 75), then: "safe", proposed: "safe", exit_code: 0 }
  })
}

test "a step back may not put the news after the song, or level with it" with scenarios {
  on_a_machine(() => {
    start_station(news: [timer_due_in(t + 100.5s, :wall, every: 1h)], music: [
      timer_due_in(t + 110.5s, :monotonic, every: 3m),
    ])
    for step in ["-30s", "-10s"] {
      expect judged("--step {step} {both}")
        == Judged { window: (101, 110), then: "safe", proposed: out_of_turn, exit_code: 4 }
    }

    expect judged("--step -5s {both}")
      == Judged { window: (0, 100), then: "safe", proposed: "safe", exit_code: 0 }
  })
}

test "the news isn't slept through to spare two chores" with scenarios {
  on_a_machine(() => {
    start_station(news: [timer_due_in(t + 70.5s, :wall, every: 1h)], chores: [
      timer_due_in(t + 10.5s, :wall),
      timer_due_in(t + 20.5s, :wall),
    ])
    plain = run_at(t, "--sleep 1m --within 1m").stdout
    expect printed_rows(plain, quietest_title)[0][1].starts_with("09:05:21 until")
    expect not plain.lower_ascii().contains("protected")

    run = run_at(t, "--sleep 1m --within 1m --protect news")
    expect run.exit_code == 0 and run.stdout.contains("""
      Quietest moment, for the timers above
        From                   09:05:00 until 09:05:10, in 4m59.998s
        At worst then          2 timers come due in the change
        At worst as proposed   2 timers come due in the change
        Protected then         safe
        Protected as proposed  safe
        To see it, add         --at 2027-03-01T09:05:00+00:00

      """)
  })
}

test "a safe moment is preferred to one when the news is spent" with scenarios {
  on_a_machine(() => {
    start_station(news: [timer_due_in(t + 100.5s, :wall)])
    expect printed_rows(run_at(t, "--step 5s").stdout, quietest_title)[0][1]
      .starts_with("09:06:41 until")
    expect judged("--step 5s --protect news")
      == Judged { window: (0, 95), then: "safe", proposed: "safe", exit_code: 0 }

    later = run_at(t + 101s, "--step 5s --protect news")
    expect later.exit_code == 5
    expect printed_rows(later.stdout, quietest_title)[4..6] == [
      ["Protected then", "unknown: news[31]:3"],
      ["Protected as proposed", "unknown: news[31]:3"],
    ]
  })
}

test "an unknown moment is preferred to one that makes the song late" with scenarios {
  on_a_machine(() => {
    start_station(news: [timer_due_in(t + 1000.5s, :wall, every: 1h)], music: [
      timer_due_in(t + 200.5s, :monotonic),
    ])
    expect judged("--sleep 10m {both}") == Judged {
      window: (201, 400),
      then: "unknown: music[32]:3",
      proposed: "unsafe: music[32]:3",
      exit_code: 4,
    }
  })
}

test "a song that may start during the leeway is unknown" with scenarios {
  on_a_machine(() => {
    start_station(news: [timer_due_in(t + 1000.5s, :wall, every: 1h)], music: [
      timer_due_in(t + 10.5s, :monotonic, every: 3m),
    ])
    expect judged("--step 5s --leeway 30s {both}")
      == Judged { window: (11, 190), then: "safe", proposed: "unknown: music[32]:3", exit_code: 5 }
  })
}

test "a protected process or descriptor with no pending timer is unknown" with scenarios {
  (what, verdict, exit_code) = each(
    ("news:3", "safe", 0),
    ("31:3", "safe", 0),
    ("chores", "unknown: chores[33]", 5),
    ("chores:0", "unknown: chores[33]:0", 5),
    ("news:9", "unknown: news[31]:9", 5),
  )

  on_a_machine(() => {
    start_station(news: [timer_due_in(t + 1000.5s, :wall, every: 1h)])
    found = judged("--step 5s --protect {what}")
    expect (found.then, found.proposed, found.exit_code) == (verdict, verdict, exit_code)
    expect printed_rows(run_at(t, "--step 5s --protect {what}").stdout, "Unknown")
        .has(["news[31]:9", "protected, but not a pending timer"])
      == (what == "news:9")
  })
}

test "with no pending timer at all, there's no verdict" with scenarios {
  on_a_machine(() => {
    start_station(news: [timer_due_in(t + 1000.5s, :wall, every: 1h)])
    run = run_command("--step 5s --protect chores 33")
    expect run.exit_code == 1 and not run.stdout.contains("Protected")
    expect run_command("--step 5s --protect news 33").exit_code == 2
  })
}

test "a verdict names timers first, each once, and five at most" with scenarios {
  on_a_machine(() => {
    start_station(music: [
      timer_due_in(t - 1s, :monotonic),
      timer_due_in(t + 0.5s, :monotonic),
      timer_due_in(t + 9s, :monotonic),
    ])
    expect judged(
      "--step 5s {both} --protect 32:3 --protect 32:8 --protect 32:7 --protect chores"
    ).proposed == "unknown: music[32]:3, music[32]:4, news[31], music[32]:7, music[32]:8 and 1 more"
  })
}
