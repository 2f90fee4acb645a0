import server/scenarios { read_file_bytes, run_command, write_file }

fn with_tool(scene: fn()) { scenarios.run(main, autostart: false, scene) }

test "a film has the opening and the end, however far apart its frames are" {
  expect ticks_to_draw(500) == [0, 500, 1000, 1120]
  expect ticks_to_draw(560) == [0, 560, 1120]
  expect ticks_to_draw(Int.max_value()) == [0, 1120]
  expect ticks_to_draw(1).size == 1121
}

test "a film's frame is the same as the still of its tick" with scenarios {
  with_tool(() => {
    expect run_command("--width 160 --every 500").exit_code == 0
    expect run_command("--width 160 --tick 500 --out stills").exit_code == 0
    frame = read_file_bytes("frames/frame-0001.ppm") else panic("the frame is missing")
    expect frame.starts_with("P6\n160 90\n255\n") and frame.size == 14 + 160 * 90 * 3
    expect read_file_bytes("stills/tick-0500.ppm") == frame
    expect read_file_bytes("frames/frame-0002.ppm") != frame
  })
}

test "a shorter film replaces a longer one, and leaves other files alone" with scenarios {
  with_tool(() => {
    expect run_command("--width 16 --every 300").exit_code == 0
    write_file("frames/notes.txt", "mine")
    expect run_command("--width 16 --every 2000").exit_code == 0
    expect read_file_bytes("frames/frame-0001.ppm") is not none
    for number in 2..5 {
      expect read_file_bytes("frames/frame-000{number}.ppm") is none
    }

    expect read_file_bytes("frames/notes.txt") is not none
  })
}

test "the minutes can be had without any frames" with scenarios {
  with_tool(() => {
    expect run_command("--no-frames").stdout.contains("17:00  APPROVED")
    expect run_command("--no-frames --seed 11").stdout.contains("17:00  REFUSED")
    expect read_file_bytes("frames/frame-0000.ppm") is none
  })
}

test "bad options and a folder that can't be made are reported" with scenarios {
  with_tool(() => {
    for options in ["--every 0", "--width 15", "--width 7681", "--tick 1121", "--seed goat"] {
      expect run_command(options).exit_code == 2
    }

    write_file("taken", "a file")
    outcome = run_command("--width 16 --out taken")
    expect outcome.exit_code == 1 and outcome.stderr.starts_with("borrowers: ")
  })
}

test "the film, the still and the minutes are all of the day that was asked for" with scenarios {
  with_tool(() => {
    day = Day.until(11, 1000)
    picture = card.frame(card.blank(160), day).ppm()
    film = run_command("--seed 11 --width 160 --every 1000")
    expect read_file_bytes("frames/frame-0001.ppm") == picture
    expect film.stdout == minutes.report(Day.until(11, clock.last))

    still = run_command("--seed 11 --width 160 --tick 1000")
    expect read_file_bytes("frames/tick-1000.ppm") == picture
    expect still.stdout == minutes.report(day)
  })
}

test "an old film's ending is removed, even if one of its frames is missing" with scenarios {
  with_tool(() => {
    expect run_command("--width 16 --every 300").exit_code == 0
    io.remove("frames/frame-0002.ppm")
    expect run_command("--seed 11 --width 16 --every 2000").exit_code == 0
    expect io.list_names("frames") == ["frame-0000.ppm", "frame-0001.ppm"]
  })
}

test "a film that fills the disk doesn't run on into an old one" with scenarios {
  with_tool(() => {
    expect run_command("--width 16 --every 300").exit_code == 0
    scenarios.main_host().edit_disk(disk => { disk.free_bytes = 60_000 })
    expect run_command("--seed 11 --width 160 --every 300").exit_code == 1
    expect io.list_names("frames") == ["frame-0000.ppm"]
  })
}

type FrameNumber = Int where 0 <= it <= 9999
type ChangeNumber = Int where 0 <= it <= 30

const bystanders: List<Text> = [
  "0001.ppm",
  "frame-+001.ppm",
  "frame-00001.ppm",
  "frame-0001.png",
  "frame-0001.ppm.bak",
  "frame-1.ppm",
  "frame-best.ppm",
  "tick-0001.ppm",
]

test "whatever was in the folder and wherever the disk fails, two films are never mixed" (
  earlier: [FrameNumber; 4],
  failing: ChangeNumber?,
) with scenarios {
  set_time_limit(120s)
  with_tool(() => {
    for name in bystanders { write_file("frames/{name}", "mine") }
    for number in earlier { write_file("frames/frame-{number.zero_pad(4)}.ppm", "old") }
    if failing is some(change) {
      scenarios.main_host().edit_disk(disk => { disk.failing_changes = [change] })
    }

    outcome = run_command("--width 16 --every 2000")
    frames =
      io.list_names("frames").filter(name => name.ends_with(".ppm") and not bystanders.has(name))
    stale = frames.count(name => io.read("frames/{name}") == "old".bytes)
    expect stale == 0 or stale == frames.size
    expect bystanders.all(name => io.read("frames/{name}") == "mine".bytes)
    if outcome.exit_code == 0 {
      expect stale == 0 and frames == ["frame-0000.ppm", "frame-0001.ppm"]
    } else {
      expect outcome.exit_code == 1 and failing is not none
    }
  })
}

test "the file follows the usual minutes, after a blank line" with scenarios {
  set_time_limit(120s)
  (options, word, who, seed, tick) = each(
    ("--no-frames --seed 11", "goats", 0, 11, 1120),
    ("--no-frames --seed 11", "35", 35, 11, 1120),
    ("--no-frames --seed 11 --tick 476", "241", 241, 11, 476),
    ("--no-frames --tick 0", "270", 270, 3, 0),
    ("--no-frames --tick 0", "1", 1, 3, 0),
    ("--no-frames --tick 0", "007", 7, 3, 0),
    ("--no-frames --seed 10006758", "goats", 0, 10006758, 1120),
  )

  with_tool(() => {
    followed = run_command("{options} --follow {word}")
    file = dossier.report(Day.until(u64(seed), tick), who)
    expect followed.exit_code == 0
    expect followed.stdout == "{run_command(options).stdout}\n{file}"
    expect not io.exists("frames")
  })
}

test "nobody else can be followed, and asking to saves and removes nothing" with scenarios {
  with_tool(() => {
    write_file("frames/frame-0007.ppm", "old")
    for word in ["0", "271", "-1", "+7", "1.5", "Goats", "goat", "", "99999999999999999999"] {
      for options in ["--no-frames", "--width 16", "--width 16 --tick 0 --out new"] {
        outcome = run_command("{options} --follow {word}")
        expect outcome.exit_code == 2 and outcome.stdout == "" and outcome.stderr.contains("follow")
      }
    }

    expect io.list_names("frames") == ["frame-0007.ppm"] and not io.exists("new")
    expect run_command("--help").stdout.contains("--follow WHO")
  })
}

test "a followed film and a followed still have the usual names, and show that borrower"
    with scenarios {
  set_time_limit(120s)
  with_tool(() => {
    last = Day.until(3, clock.last)
    film = run_command("--follow 264 --every 280 --width 320 --out film")
    expect film.exit_code == 0
    expect film.stdout == "{minutes.report(last)}\n{dossier.report(last, 264)}"
    expect io.list_names("film") == List.filled_by(5, number => "frame-000{number}.ppm")
    expect read_file_bytes("film/frame-0004.ppm") == card.frame(card.blank(320), last, 264).ppm()

    five = Day.until(3, 960)
    still = run_command("--follow 56 --tick 960 --width 640 --out still")
    expect still.exit_code == 0
    expect still.stdout == "{minutes.report(five)}\n{dossier.report(five, 56)}"
    expect io.list_names("still") == ["tick-0960.ppm"]
    expect read_file_bytes("still/tick-0960.ppm") == card.frame(card.blank(640), five, 56).ppm()
  })
}
