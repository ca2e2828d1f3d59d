// Runs the command with `--worklist`.
import server/scenarios { CommandResult, run_command }
import ./helpers { confirmed_and_dropped, failure_at }
import ./main { run_on, with_tool }

const worklist_option = "--worklist 2027-01-07"

test "a worklist needs a date, and can't go with --all or --batch" with scenarios {
  arguments = each(
    "--worklist 2027-02-30 -",
    "--worklist 20270107 -",
    "--worklist 2027-01-07T08:00:00Z -",
    "--worklist fine.log",
    "- --worklist",
    "--worklist 2027-01-07 --batch 1 -",
    "--all --worklist 2027-01-07 -",
  )

  with_tool(() => {
    result = run_command(arguments, input: "ack 1 5/5\n")
    expect result.exit_code == 2 and result.stdout == ""
    expect result.stderr.lines()[0].contains("--worklist")
  })
}

test "a worklist has a row for each site, the furthest behind first" with scenarios {
  lakeside_log = """
    2026-12-31 send 16 0-899/900
    ack 16 900/900
    2027-01-01 send 17 0-199/200
    ack 17 200/200
    2027-01-05 send 18 0-299/1000
    ack 18 200/1000
    disconnect
    2027-01-07 send 18 200-599/1000
    ack 18 450/1000
    disconnect

    """

  hilltop_log = """
    2027-01-02 send 42 0-499/900
    ack 42 300/900
    disconnect
    2027-01-03 send 42 300-499/900
    disconnect
    2027-01-04 send 43 0-99/100
    ack 43 100/100
    2027-01-05 send 42 300-499/900
    disconnect
    2027-01-07 send 42 300-499/900
    disconnect

    """

  logs = [
    ("market.log", "2027-01-06 send 8 0-99/100\nack 8 100/100\n"),
    ("lakeside.log", lakeside_log),
    ("hilltop.log", hilltop_log),
    ("forest.log", "2026-12-08 send 3 0-99/100\nack 3 100/100\n"),
  ]

  stdout = """
    Site      Days behind  Waiting on  Last progress  Next step
    forest             30           -  -              call the site: silent for 30 days
    hilltop             5          42  2027-01-02     look at batch 42
    lakeside            2          18  2027-01-07     wait about 6 days
    market              1           -  -              none

    """

  with_tool(() => {
    expect run_on(logs, worklist_option) == CommandResult { exit_code: 0, stdout }
  })
}

test "sites whose days behind are unknown head the worklist" with scenarios {
  logs = [
    ("dated.log", "2027-01-07 send 1 0-9/10\n"),
    ("empty.log", ""),
    ("done.log", "send 1 0-9/10\nack 1 10/10\n"),
  ]

  stdout = """
    Site   Days behind  Waiting on  Last progress  Next step
    stdin      unknown           6  none           check the link
    empty      unknown           -  -              check the log
    done       unknown           -  -              check the log
    dated            0           1  none           check the link

    """

  input = [79, 19, 59, 39].map(last => "send 6 0-{last}/100\ndisconnect\n").join("")
  with_tool(() => {
    expect run_on(logs, "{worklist_option} -", input) == CommandResult { exit_code: 0, stdout }
  })
}

test "a gap, a rebuild or a drop doesn't hide how long a site has waited" with scenarios {
  gap_log = """
    2027-01-01 send 5 0-9/10
    ack 5 10/10
    2027-01-05 send 8 0-9/10
    ack 8 10/10
    2027-01-07 send 7 0-9/10
    ack 7 5/10

    """

  rebuilt_log = """
    2027-01-01 send 42 0-499/500
    disconnect
    2027-01-04 send 42 0-506/507
    disconnect
    2027-01-07 send 42 0-513/514
    disconnect

    """

  dropped_log = """
    2026-12-28 send 1 0-99/100
    ack 1 100/100
    2027-01-06 send 2 0-99/100
    ack 2 100/100
    ack 1 0/100
    disconnect
    2027-01-07 send 1 0-59/100
    ack 1 60/100

    """

  logs = [("gap.log", gap_log), ("rebuilt.log", rebuilt_log), ("dropped.log", dropped_log)]

  stdout = """
    Site     Days behind  Waiting on  Last progress  Next step
    dropped           10           1  2026-12-28     check the link, then batch 1
    rebuilt            6          42  none           check the link, then batch 42
    gap                2           6  none           find batch 6

    """

  with_tool(() => {
    expect run_on(logs, worklist_option) == CommandResult { exit_code: 0, stdout }
  })
}

test "a worklist doesn't believe a wrong clock" with scenarios {
  reset_log = """
    2027-01-05 send 1 0-49/100
    ack 1 20/100
    disconnect
    1970-01-01 send 1 20-69/100
    ack 1 70/100

    """

  ahead_log = """
    2027-01-02 send 1 0-9/10
    2027-01-08 ack 1 10/10
    2027-01-06 send 2 0-9/10
    2027-01-04 ack 2 5/10

    """

  logs = [
    ("reset.log", reset_log),
    ("ahead.log", ahead_log),
    ("unset.log", "1999-12-31 send 1 0-9/10\nack 1 5/10\n2027-01-07 disconnect\n"),
  ]

  stdout = """
    Site   Days behind  Waiting on  Last progress  Next step
    unset      unknown           1  unknown        check the log (check its clock)
    reset            2           1  2027-01-05     wait about 3 days (check its clock)
    ahead            1           2  2027-01-06     wait about 3 days (check its clock)

    """

  with_tool(() => {
    expect run_on(logs, worklist_option) == CommandResult { exit_code: 0, stdout }
  })
}

test "a site needs help after three days, and not sooner" with scenarios {
  resender_log = """
    2027-01-03 send 1 0-9/10
    ack 1 10/10
    2027-01-07 send 1 0-9/10
    ack 1 10/10

    """

  moving_log = """
    2027-01-01 send 1 0-49/100
    ack 1 50/100
    disconnect
    2027-01-04 send 1 50-89/100
    ack 1 90/100
    2027-01-07 disconnect

    """

  idle_log = """
    2027-01-01 send 1 0-49/100
    ack 1 50/100
    disconnect
    2027-01-03 send 1 50-89/100
    ack 1 90/100
    2027-01-07 send 2 0-9/10
    ack 2 10/10

    """

  logs = [
    ("three.log", "2027-01-04 send 1 0-9/10\nack 1 10/10\n"),
    ("four.log", "2027-01-03 send 1 0-9/10\nack 1 10/10\n"),
    ("resender.log", resender_log),
    ("moving.log", moving_log),
    ("idle.log", idle_log),
  ]

  stdout = """
    Site      Days behind  Waiting on  Last progress  Next step
    moving              6           1  2027-01-04     wait about 1 day
    idle                6           1  2027-01-03     check the link, then batch 1
    four                4           -  -              call the site: silent for 4 days
    resender            4           -  -              call the site: no new batch
    three               3           -  -              none

    """

  with_tool(() => {
    expect run_on(logs, worklist_option) == CommandResult { exit_code: 0, stdout }
  })
}

test "a worklist follows --stuck-after, and notes skipped lines" with scenarios {
  down_log = """
    2027-01-06 send 9 0-49/100
    ack 9 30/100
    disconnect
    2027-01-07 send 9 30-49/100
    disconnect
    send 9 30-49/100
    disconnect

    """

  logs = [
    ("down.log", down_log),
    ("torn.log", "2027-01-01 send 4 0-\n2027-01-06 send 5 0-9/10\n1970-01-01 ack 5 10/10\n"),
  ]

  stdout = """
    Site  Days behind  Waiting on  Last progress  Next step
    down            1           9  2027-01-06     check the link
    torn            1           4  none           find batch 4 (1 line skipped) (check its clock)

    """

  stderr = "syncs: torn.log:1: skipped: expected send BATCH FIRST-LAST/SIZE\n"
  with_tool(() => {
    expect run_on(logs, "{worklist_option} --stuck-after 2")
      == CommandResult { exit_code: 1, stdout, stderr }
  })
}

test "old progress counts against a batch only if it has failed at one place since" with scenarios {
  blurred = failure_at(599) + failure_at(589) + "ack 2 5/5\n" + failure_at(599).repeat(12)
  outage =
    failure_at(599) + failure_at(49) + "ack 2 5/5\n" + failure_at(399) + failure_at(49).repeat(12)

  stdout = """
    Site     Days behind  Waiting on  Last progress  Next step
    blurred            0           1  none           look at batch 1
    outage             0           1  none           check the link

    """

  with_tool(() => {
    expect run_on([("blurred.log", blurred[..]), ("outage.log", outage[..])], worklist_option)
      == CommandResult { exit_code: 0, stdout }
  })
}

test "nobody is told to wait for a batch that grows by more than --within" with scenarios {
  rounds = [1000, 1100, 1200, 1300].map(
    size => "2027-01-07 send 1 0-{size - 1}/{size}\nack 1 300/{size}\ndisconnect\n"
  )

  stdout = """
    Site     Days behind  Waiting on  Last progress  Next step
    growing            0           1  2027-01-07     check the link

    """

  with_tool(() => {
    expect run_on([("growing.log", rounds.join("")[..])], worklist_option)
      == CommandResult { exit_code: 0, stdout }
    expect run_command("growing.log").stdout.contains("batch 1: weak link, repeating")
  })
}

test "nobody is told to wait for a batch that the server keeps dropping" with scenarios {
  stdout = """
    Site     Days behind  Waiting on  Last progress  Next step
    dropped            0           1  2027-01-07     check the link
    thrice             0           1  2027-01-07     wait about 7 days

    """

  dropped = confirmed_and_dropped.repeat(each(4, 50))
  with_tool(() => {
    expect run_on(
      [("dropped.log", dropped[..]), ("thrice.log", confirmed_and_dropped.repeat(3)[..])],
      worklist_option,
    ) == CommandResult { exit_code: 0, stdout }
    expect run_command("dropped.log").stdout.contains("batch 1: STUCK")
  })
}
