import server/scenarios { read_file_bytes, run_command, write_file }
import ./card

const printouts: [(Str, Str)] = embed "../test/printouts/"

fn with_tool(scene: fn()) { scenarios.run(main, autostart: false, scene) }

// Runs the tool, which has to succeed and print just what's in this file of test/printouts.
fn expect_printout(file: Str, options: Str) {
  (_, expected) = printouts.first_where(((name, _)) => name == file) else panic("no such printout")
  outcome = run_command(options)
  expect outcome.exit_code == 0 and outcome.stdout == expected
}

fn frame_names(count: Int) -> List<Text> {
  List.filled_by(count, number => "frame-{number.zero_pad(4)}.ppm")
}

test "unless it's told otherwise, the tool saves 113 frames of day 3 in frames/" with scenarios {
  set_time_limit(120s)
  with_tool(() => {
    expect_printout("day-3.txt", "--width 16")
    expect io.list_names("frames") == frame_names(113)
    for name in frame_names(113) {
      frame = io.read("frames/{name}")
      expect frame.starts_with("P6\n16 9\n255\n") and frame.size == 12 + 16 * 9 * 3
    }
  })
}

test "--tick saves just one still, even with --every, and with the largest seed" with scenarios {
  set_time_limit(120s)
  with_tool(() => {
    expect_printout(
      "largest-seed.txt",
      "--seed {u64.max_value()} --follow 1 --tick 959 --every 7 --width 333",
    )
    expect io.list_names("frames") == ["tick-0959.ppm"]
  })
}

test "a film's frame is the same as the still of its tick" with scenarios {
  with_tool(() => {
    expect run_command("--width 160 --every 500").exit_code == 0
    expect run_command("--width 160 --tick 500 --out stills").exit_code == 0
    frame = read_file_bytes("frames/frame-0001.ppm") else panic("the frame is missing")
    expect frame.starts_with("P6\n160 90\n255\n") and frame.size == 14 + 160 * 90 * 3
    expect read_file_bytes("stills/tick-0500.ppm") == frame
    expect read_file_bytes("frames/frame-0002.ppm") != frame
  })
}

test "a shorter film replaces a longer one, and leaves other files alone" with scenarios {
  with_tool(() => {
    expect run_command("--width 16 --every 300").exit_code == 0
    write_file("frames/notes.txt", "mine")
    expect run_command("--width 16 --every 2000").exit_code == 0
    expect read_file_bytes("frames/frame-0001.ppm") is not none
    for number in 2..5 {
      expect read_file_bytes("frames/frame-000{number}.ppm") is none
    }

    expect read_file_bytes("frames/notes.txt") is not none
  })
}

test "the minutes can be had without any frames" with scenarios {
  with_tool(() => {
    expect run_command("--no-frames").stdout.contains("17:00  APPROVED")
    expect run_command("--no-frames --seed 11").stdout.contains("17:00  REFUSED")
    expect read_file_bytes("frames/frame-0000.ppm") is none
  })
}

test "a bad option is refused by name, and no minutes are printed" with scenarios {
  (option, value) =
    each(("every", "0"), ("width", "15"), ("width", "7681"), ("tick", "1121"), ("seed", "goat"))
  with_tool(() => {
    outcome = run_command("--{option} {value}")
    expect outcome.exit_code == 2 and outcome.stdout == "" and outcome.stderr.contains(option)
  })
}

test "a file where the folder should be is reported by name, and left as it was" with scenarios {
  with_tool(() => {
    write_file("taken", "not a folder\n")
    outcome = run_command("--width 16 --out taken")
    expect outcome.exit_code == 1 and outcome.stdout == ""
    expect outcome.stderr.starts_with("borrowers: ") and outcome.stderr.contains("taken")
    expect io.read_text("taken") == "not a folder\n"
  })
}

test "the film, the still and the minutes are all of the day that was asked for" with scenarios {
  with_tool(() => {
    day = Day.until(11, 1000)
    picture = card.frame(card.blank(160), day).ppm()
    film = run_command("--seed 11 --width 160 --every 1000")
    expect read_file_bytes("frames/frame-0001.ppm") == picture
    expect film.stdout == minutes.report(Day.until(11, clock.last))

    still = run_command("--seed 11 --width 160 --tick 1000")
    expect read_file_bytes("frames/tick-1000.ppm") == picture
    expect still.stdout == minutes.report(day)
  })
}

test "an old film's ending is removed, even if one of its frames is missing" with scenarios {
  with_tool(() => {
    expect run_command("--width 16 --every 300").exit_code == 0
    io.remove("frames/frame-0002.ppm")
    expect run_command("--seed 11 --width 16 --every 2000").exit_code == 0
    expect io.list_names("frames") == ["frame-0000.ppm", "frame-0001.ppm"]
  })
}

test "a film that fills the disk doesn't run on into an old one" with scenarios {
  with_tool(() => {
    expect run_command("--width 16 --every 300").exit_code == 0
    scenarios.main_host().edit_disk(disk => { disk.free_bytes = 60_000 })
    expect run_command("--seed 11 --width 160 --every 300").exit_code == 1
    expect io.list_names("frames") == ["frame-0000.ppm"]
  })
}

type FrameNumber = Int where 0 <= it <= 9999
type ChangeNumber = Int where 0 <= it <= 30

const bystanders: List<Text> = [
  "0001.ppm",
  "frame-+001.ppm",
  "frame-00001.ppm",
  "frame-0001.png",
  "frame-0001.ppm.bak",
  "frame-1.ppm",
  "frame-best.ppm",
  "tick-0001.ppm",
]

test "whatever was in the folder and wherever the disk fails, two films are never mixed" (
  earlier: [FrameNumber; 4],
  failing: ChangeNumber?,
) with scenarios {
  set_time_limit(120s)
  with_tool(() => {
    for name in bystanders { write_file("frames/{name}", "mine") }
    for number in earlier { write_file("frames/frame-{number.zero_pad(4)}.ppm", "old") }
    if failing is some(change) {
      scenarios.main_host().edit_disk(disk => { disk.failing_changes = [change] })
    }

    outcome = run_command("--width 16 --every 2000")
    frames =
      io.list_names("frames").filter(name => name.ends_with(".ppm") and not bystanders.has(name))
    stale = frames.count(name => io.read("frames/{name}") == "old".bytes)
    expect stale == 0 or stale == frames.size
    expect bystanders.all(name => io.read("frames/{name}") == "mine".bytes)
    if outcome.exit_code == 0 {
      expect stale == 0 and frames == ["frame-0000.ppm", "frame-0001.ppm"]
    } else {
      expect outcome.exit_code == 1 and failing is not none
    }
  })
}

test "wherever one film has got to when another starts, it's as if they had taken turns"
    with scenarios {
  set_time_limit(120s)
  with_tool(() => {
    write_file("frames/frame-0007.ppm", "old")
    scenarios.check_concurrent(
      "--width 16 --every 560",
      "--seed 11 --width 16 --every 2000 --out ./frames/",
      busy: ["in use"],
    )
  })
}

test "a film clears away the frame that a killed one was saving, and not a still's" with scenarios {
  with_tool(() => {
    kept: List<Text> = [".frame-notes", ".tick-0005.ppm.716ed0f6ad52dea3.saving~"]
    for name in kept + [".frame-0005.ppm.716ed0f6ad52dea3.saving~"] {
      write_file("frames/{name}", "half")
    }

    expect run_command("--width 16 --every 2000").exit_code == 0
    expect io.list_names("frames") == kept + ["frame-0000.ppm", "frame-0001.ppm"]
  })
}

test "the file follows the usual minutes, after a blank line" with scenarios {
  set_time_limit(120s)
  (options, word, who, seed, tick) = each(
    ("--no-frames --seed 11", "goats", 0, 11, 1120),
    ("--no-frames --seed 11", "35", 35, 11, 1120),
    ("--no-frames --seed 11 --tick 476", "241", 241, 11, 476),
    ("--no-frames --tick 0", "270", 270, 3, 0),
    ("--no-frames --tick 0", "1", 1, 3, 0),
    ("--no-frames --tick 0", "007", 7, 3, 0),
    ("--no-frames --seed 10006758", "goats", 0, 10006758, 1120),
  )

  with_tool(() => {
    followed = run_command("{options} --follow {word}")
    file = dossier.report(Day.until(u64(seed), tick), who)
    expect followed.exit_code == 0
    expect followed.stdout == "{run_command(options).stdout}\n{file}"
    expect not io.exists("frames")
  })
}

test "a bad --follow or --bold is refused by name, and saves and removes nothing" with scenarios {
  (option, usage, bad_names) =
    each(("follow", "--follow WHO", ["Goats", "goat"]), ("bold", "--bold N", ["goats", "7,8"]))
  with_tool(() => {
    write_file("frames/frame-0007.ppm", "old")
    for word in bad_names[..] + ["0", "271", "-1", "+7", "1.5", "", "99999999999999999999"] {
      for others in ["--no-frames", "--width 16", "--width 16 --tick 0 --out new"] {
        outcome = run_command("{others} --{option} {word}")
        expect outcome.exit_code == 2 and outcome.stdout == "" and outcome.stderr.contains(option)
      }
    }

    expect io.list_names("frames") == ["frame-0007.ppm"] and not io.exists("new")
    expect run_command("--help").stdout.contains(usage)
  })
}

test "a followed film and a followed still have the usual names, and show that borrower"
    with scenarios {
  set_time_limit(120s)
  with_tool(() => {
    last = Day.until(3, clock.last)
    film = run_command("--follow 264 --every 280 --width 320 --out film")
    expect film.exit_code == 0
    expect film.stdout == "{minutes.report(last)}\n{dossier.report(last, 264)}"
    expect io.list_names("film") == frame_names(5)
    expect read_file_bytes("film/frame-0004.ppm") == card.frame(card.blank(320), last, 264).ppm()

    five = Day.until(3, 960)
    still = run_command("--follow 56 --tick 960 --width 640 --out still")
    expect still.exit_code == 0
    expect still.stdout == "{minutes.report(five)}\n{dossier.report(five, 56)}"
    expect io.list_names("still") == ["tick-0960.ppm"]
    expect read_file_bytes("still/tick-0960.ppm") == card.frame(card.blank(640), five, 56).ppm()
  })
}

test "the minutes and the file are just as recorded, and --no-frames saves nothing" with scenarios {
  set_time_limit(120s)
  (printout, options) = each(
    // The file names its applicant without leading zeros.
    ("follow-007.txt", "--seed 68 --follow 007"),
    // A single applicant is closer to average than the goats, and the ceremony is under way.
    ("goats-refused.txt", "--seed 16217 --follow goats --tick 1010"),
    // The heading names the bold applicant without leading zeros.
    ("bold-007.txt", "--bold 007 --tick 0"),
    // A bold applicant is copied more, and is judged like anyone else.
    ("bold-73-refused.txt", "--bold 73 --seed 11 --follow 73"),
    // The goats can be followed on a bold day.
    ("bold-270-goats.txt", "--bold 270 --follow goats --tick 260"),
    // A bold applicant can cost the goats the approval that they get on the ordinary day.
    ("bold-264-goats.txt", "--bold 264 --follow goats"),
    // A bold applicant's neighbour has them down as a teacher.
    ("bold-46-neighbour.txt", "--bold 46 --follow 45 --tick 780"),
    // Nobody, however bold, outshines the goats. On this day, their approval turns on that.
    ("bold-104-approved.txt", "--seed 26 --bold 104"),
  )

  with_tool(() => {
    expect_printout(printout, "{options} --no-frames")
    expect not io.exists("frames")
  })
}

test "a bold film has the usual names, and its frames are of the bold day" with scenarios {
  set_time_limit(120s)
  with_tool(() => {
    expect_printout("bold-film.txt", "--bold 79 --seed 11 --every 280 --width 320 --out film")
    expect io.list_names("film") == frame_names(5)
    for number in 0..5 {
      picture = card.frame(card.blank(320), Day.until(11, 280 * number, 79)).ppm()
      expect read_file_bytes("film/frame-000{number}.ppm") == picture
    }

    ordinary = card.frame(card.blank(320), Day.until(11, clock.last)).ppm()
    expect read_file_bytes("film/frame-0004.ppm") != ordinary
  })
}

test "a bold still has the usual name, and is of the bold day" with scenarios {
  set_time_limit(120s)
  with_tool(() => {
    expect_printout("bold-still.txt", "--bold 264 --follow 264 --tick 150 --width 640 --out still")
    expect io.list_names("still") == ["tick-0150.ppm"]
    still = read_file_bytes("still/tick-0150.ppm")
    expect still == card.frame(card.blank(640), Day.until(3, 150, 264), 264).ppm()
    expect still != card.frame(card.blank(640), Day.until(3, 150), 264).ppm()
  })
}

test "a bold day is the same whoever is followed" with scenarios {
  set_time_limit(120s)
  (word, who) = each(("goats", 0), ("46", 46), ("45", 45))
  day = Day.until(3, 400, 46)
  with_tool(() => {
    outcome = run_command("--bold 46 --follow {word} --tick 400 --width 160")
    expect outcome.stdout == "{minutes.report(day)}\n{dossier.report(day, who)}"
    expect read_file_bytes("frames/tick-0400.ppm") == card.frame(card.blank(160), day, who).ppm()
  })
}

test "a close-up is saved and its file printed, however hard its labels are to place"
    with scenarios {
  set_time_limit(120s)
  (printout, options, still) = each(
    // The window's edge has no room for a teacher's tag.
    ("crowded-edge.txt", "--seed 3077 --follow 88 --tick 332", "tick-0332.ppm"),
    ("crowded-edge-small.txt", "--seed 4035 --follow 263 --tick 649 --width 640", "tick-0649.ppm"),
    // The gentleman's raincoat is in view, and his head isn't.
    ("raincoat-only.txt", "--seed 3850 --follow 131 --tick 512", "tick-0512.ppm"),
    // A teacher stands where the stamp usually lands.
    ("teacher-under-stamp.txt", "--seed 16 --follow 107 --tick 960", "tick-0960.ppm"),
    // A whole crowd copies the applicant who is followed.
    ("crowd-of-copiers.txt", "--seed 200442 --bold 175 --follow 175 --tick 417", "tick-0417.ppm"),
  )

  with_tool(() => {
    expect_printout(printout, options)
    expect io.list_names("frames") == [still]
  })
}

// At tick 570, the window's edge has no room for a teacher's tag.
test "a film goes on past a crowded close-up, and a shorter one then replaces it" with scenarios {
  set_time_limit(120s)
  with_tool(() => {
    expect_printout(
      "crowded-edge-film.txt",
      "--seed 2000531 --bold 208 --follow 224 --width 160 --out film",
    )
    expect io.list_names("film") == frame_names(113)
    expect_printout("day-11.txt", "--seed 11 --every 560 --width 160 --out film")
    expect io.list_names("film") == frame_names(3)
  })
}
