import server/scenarios { read_file_bytes, run_command, write_file }

fn with_tool(scene: fn()) { scenarios.run(main, autostart: false, scene) }

test "a film has the opening and the end, however far apart its frames are" {
  expect ticks_to_draw(500) == [0, 500, 1000, 1120]
  expect ticks_to_draw(560) == [0, 560, 1120]
  expect ticks_to_draw(Int.max_value()) == [0, 1120]
  expect ticks_to_draw(1).size == 1121
}

test "a film's frame is the same as the still of its tick" with scenarios {
  with_tool(() => {
    expect run_command("--width 160 --every 500").exit_code == 0
    expect run_command("--width 160 --tick 500 --out stills").exit_code == 0
    frame = read_file_bytes("frames/frame-0001.ppm") else panic("the frame is missing")
    expect frame.starts_with("P6\n160 90\n255\n") and frame.size == 14 + 160 * 90 * 3
    expect read_file_bytes("stills/tick-0500.ppm") == frame
    expect read_file_bytes("frames/frame-0002.ppm") != frame
  })
}

test "a shorter film replaces a longer one, and leaves other files alone" with scenarios {
  with_tool(() => {
    expect run_command("--width 16 --every 300").exit_code == 0
    write_file("frames/notes.txt", "mine")
    expect run_command("--width 16 --every 2000").exit_code == 0
    expect read_file_bytes("frames/frame-0001.ppm") is not none
    for number in 2..5 {
      expect read_file_bytes("frames/frame-000{number}.ppm") is none
    }

    expect read_file_bytes("frames/notes.txt") is not none
  })
}

test "the minutes can be had without any frames" with scenarios {
  with_tool(() => {
    expect run_command("--no-frames").stdout.contains("17:00  APPROVED")
    expect run_command("--no-frames --seed 11").stdout.contains("17:00  REFUSED")
    expect read_file_bytes("frames/frame-0000.ppm") is none
  })
}

test "bad options and a folder that can't be made are reported" with scenarios {
  with_tool(() => {
    for options in ["--every 0", "--width 15", "--width 7681", "--tick 1121", "--seed goat"] {
      expect run_command(options).exit_code == 2
    }

    write_file("taken", "a file")
    outcome = run_command("--width 16 --out taken")
    expect outcome.exit_code == 1 and outcome.stderr.starts_with("borrowers: ")
  })
}

test "the film, the still and the minutes are all of the day that was asked for" with scenarios {
  with_tool(() => {
    day = Day.until(11, 1000)
    picture = card.frame(card.blank(160), day).ppm()
    film = run_command("--seed 11 --width 160 --every 1000")
    expect read_file_bytes("frames/frame-0001.ppm") == picture
    expect film.stdout == minutes.report(Day.until(11, clock.last))

    still = run_command("--seed 11 --width 160 --tick 1000")
    expect read_file_bytes("frames/tick-1000.ppm") == picture
    expect still.stdout == minutes.report(day)
  })
}

test "an old film's ending is removed, even if one of its frames is missing" with scenarios {
  with_tool(() => {
    expect run_command("--width 16 --every 300").exit_code == 0
    io.remove("frames/frame-0002.ppm")
    expect run_command("--seed 11 --width 16 --every 2000").exit_code == 0
    expect io.list_names("frames") == ["frame-0000.ppm", "frame-0001.ppm"]
  })
}

test "a film that fills the disk doesn't run on into an old one" with scenarios {
  with_tool(() => {
    expect run_command("--width 16 --every 300").exit_code == 0
    scenarios.main_host().edit_disk(disk => { disk.free_bytes = 60_000 })
    expect run_command("--seed 11 --width 160 --every 300").exit_code == 1
    expect io.list_names("frames") == ["frame-0000.ppm"]
  })
}

type FrameNumber = Int where 0 <= it <= 9999
type ChangeNumber = Int where 0 <= it <= 30

const bystanders: List<Text> = [
  "0001.ppm",
  "frame-+001.ppm",
  "frame-00001.ppm",
  "frame-0001.png",
  "frame-0001.ppm.bak",
  "frame-1.ppm",
  "frame-best.ppm",
  "tick-0001.ppm",
]

test "whatever was in the folder and wherever the disk fails, two films are never mixed" (
  earlier: [FrameNumber; 4],
  failing: ChangeNumber?,
) with scenarios {
  set_time_limit(120s)
  with_tool(() => {
    for name in bystanders { write_file("frames/{name}", "mine") }
    for number in earlier { write_file("frames/frame-{number.zero_pad(4)}.ppm", "old") }
    if failing is some(change) {
      scenarios.main_host().edit_disk(disk => { disk.failing_changes = [change] })
    }

    outcome = run_command("--width 16 --every 2000")
    frames =
      io.list_names("frames").filter(name => name.ends_with(".ppm") and not bystanders.has(name))
    stale = frames.count(name => io.read("frames/{name}") == "old".bytes)
    expect stale == 0 or stale == frames.size
    expect bystanders.all(name => io.read("frames/{name}") == "mine".bytes)
    if outcome.exit_code == 0 {
      expect stale == 0 and frames == ["frame-0000.ppm", "frame-0001.ppm"]
    } else {
      expect outcome.exit_code == 1 and failing is not none
    }
  })
}

test "wherever one film has got to when another starts, it's as if they had taken turns"
    with scenarios {
  set_time_limit(120s)
  with_tool(() => {
    write_file("frames/frame-0007.ppm", "old")
    scenarios.check_concurrent(
      "--width 16 --every 560",
      "--seed 11 --width 16 --every 2000 --out ./frames/",
      busy: ["in use"],
    )
  })
}

test "a film clears away the frame that a killed one was saving, and not a still's" with scenarios {
  with_tool(() => {
    kept: List<Text> = [".frame-notes", ".tick-0005.ppm.716ed0f6ad52dea3.saving~"]
    for name in kept + [".frame-0005.ppm.716ed0f6ad52dea3.saving~"] {
      write_file("frames/{name}", "half")
    }

    expect run_command("--width 16 --every 2000").exit_code == 0
    expect io.list_names("frames") == kept + ["frame-0000.ppm", "frame-0001.ppm"]
  })
}

test "the file follows the usual minutes, after a blank line" with scenarios {
  set_time_limit(120s)
  (options, word, who, seed, tick) = each(
    ("--no-frames --seed 11", "goats", 0, 11, 1120),
    ("--no-frames --seed 11", "35", 35, 11, 1120),
    ("--no-frames --seed 11 --tick 476", "241", 241, 11, 476),
    ("--no-frames --tick 0", "270", 270, 3, 0),
    ("--no-frames --tick 0", "1", 1, 3, 0),
    ("--no-frames --tick 0", "007", 7, 3, 0),
    ("--no-frames --seed 10006758", "goats", 0, 10006758, 1120),
  )

  with_tool(() => {
    followed = run_command("{options} --follow {word}")
    file = dossier.report(Day.until(u64(seed), tick), who)
    expect followed.exit_code == 0
    expect followed.stdout == "{run_command(options).stdout}\n{file}"
    expect not io.exists("frames")
  })
}

test "nobody else can be followed, and asking to saves and removes nothing" with scenarios {
  with_tool(() => {
    write_file("frames/frame-0007.ppm", "old")
    for word in ["0", "271", "-1", "+7", "1.5", "Goats", "goat", "", "99999999999999999999"] {
      for options in ["--no-frames", "--width 16", "--width 16 --tick 0 --out new"] {
        outcome = run_command("{options} --follow {word}")
        expect outcome.exit_code == 2 and outcome.stdout == "" and outcome.stderr.contains("follow")
      }
    }

    expect io.list_names("frames") == ["frame-0007.ppm"] and not io.exists("new")
    expect run_command("--help").stdout.contains("--follow WHO")
  })
}

test "a followed film and a followed still have the usual names, and show that borrower"
    with scenarios {
  set_time_limit(120s)
  with_tool(() => {
    last = Day.until(3, clock.last)
    film = run_command("--follow 264 --every 280 --width 320 --out film")
    expect film.exit_code == 0
    expect film.stdout == "{minutes.report(last)}\n{dossier.report(last, 264)}"
    expect io.list_names("film") == List.filled_by(5, number => "frame-000{number}.ppm")
    expect read_file_bytes("film/frame-0004.ppm") == card.frame(card.blank(320), last, 264).ppm()

    five = Day.until(3, 960)
    still = run_command("--follow 56 --tick 960 --width 640 --out still")
    expect still.exit_code == 0
    expect still.stdout == "{minutes.report(five)}\n{dossier.report(five, 56)}"
    expect io.list_names("still") == ["tick-0960.ppm"]
    expect read_file_bytes("still/tick-0960.ppm") == card.frame(card.blank(640), five, 56).ppm()
  })
}

fn expect_minutes(options: Str, expected: Str) {
  outcome = run_command(options)
  expect outcome.exit_code == 0 and outcome.stdout == "{expected}\n"
}

test "the minutes name the bold applicant without leading zeros" with scenarios {
  set_time_limit(120s)
  expected = """
    CORRECT PROCEDURE FOR BORROWERS
    Minutes of day 3, with applicant 7 feeling bold

    09:00  A tall gentleman enters in a raincoat.

    The procedure at 09:00, with the longest chain of imitation:
    1. Eat your form: never thought of
    2. Graze the plants: never thought of
    3. Maintain eye contact: never thought of
    4. Flap both sleeves: never thought of
    5. Bleat clearly: never thought of
    6. Greet with the forehead: never thought of
    7. Mount the furniture: never thought of
    8. Proceed in threes: never thought of
    """

  with_tool(() => expect_minutes("--bold 007 --tick 0 --no-frames", expected))
}

test "a bold applicant is copied more, and is judged like anyone else" with scenarios {
  set_time_limit(120s)
  expected = """
    CORRECT PROCEDURE FOR BORROWERS
    Minutes of day 11, with applicant 73 feeling bold

    09:00  A tall gentleman enters in a raincoat.
    09:19  The middle goat passes the form up. The top goat nibbles it.
    09:57  Step 1 is amended, and has always read: Eat your form.
    10:31  The bottom goat reaches a potted plant.
    11:21  The middle goat loses control of the sleeves.
    12:12  Step 4 is amended, and has always read: Flap both sleeves.
    12:20  Step 2 is amended, and has always read: Graze the plants.
    12:27  The top goat picks an applicant, and does not blink.
    12:57  There is furniture between the bottom goat and a plant.
    13:09  An applicant stands slightly too close to the top goat.
    13:24  Step 3 is amended, and has always read: Maintain eye contact.
    14:05  Step 6 is amended, and has always read: Greet with the forehead.
    14:09  The belt gives way. It is noted that the gentleman is in three parts.
    15:04  Step 8 is amended, and has always read: Proceed in threes.
    15:30  The manager will see the gentleman now.
    15:34  Step 7 is amended, and has always read: Mount the furniture.
    16:32  The top goat tries to say good morning.
    17:00  REFUSED: the gentleman. The manager approves 142 applicants instead.
    17:25  Secure your own key before helping others.
    17:50  Floor lighting guides the gentleman to the exit. The procedure remains in force.

    The procedure at 18:20, with the longest chain of imitation:
    1. Eat your form: required, 271 of 271
       goats > 58 > 65 > 72 > 44 > 17 > 21 > 24
    2. Graze the plants: required, 250 of 271
       goats > 199 > 221 > 88 > 96 > 106 > 136 > 138 > 81
    3. Maintain eye contact: required, 270 of 271
       goats > 255 > 225 > 222 > 61 > 40 > 13 > 21 > 83 > 85 > 111
    4. Flap both sleeves: required, 271 of 271
       goats > 62 > 39 > 47 > 22 > 83 > 25 > 51
    5. Bleat clearly: eccentric, 46 of 271
       goats > 12 > 40 > 37
    6. Greet with the forehead: required, 271 of 271
       goats > 233 > 230 > 223 > 41 > 63 > 93 > 96 > 132 > 191 > 166
    7. Mount the furniture: required, 171 of 271
       goats > 210 > 189 > 58 > 57 > 266 > 261 > 256 > 254
    8. Proceed in threes: required, 246 of 271
       goats > 206 > 200 > 229 > 196 > 60 > 37 > 11 > 17 > 24 > 53 > 52

    File on applicant 73
    09:53  Step 1: from applicant 97; copied by 3, reaching 3
    12:21  Step 4: from applicant 65; copied by 13, reaching 13
    13:49  Step 2: from applicant 42; copied by 0, reaching 0
    14:06  Step 3: from applicant 46; copied by 25, reaching 25
    15:18  Step 6: from applicant 52; copied by 22, reaching 22
    Lacks: 7, 8
    Eccentric: none
    Closer to average: 246
    Decision: REFUSED
    """

  with_tool(() => expect_minutes("--bold 73 --seed 11 --follow 73 --no-frames", expected))
}

test "only an applicant can be bold, and a bad one saves and removes nothing" with scenarios {
  with_tool(() => {
    write_file("frames/frame-0007.ppm", "old")
    for word in ["goats", "0", "271", "-1", "+7", "1.5", "7,8", "", "99999999999999999999"] {
      for options in ["--no-frames", "--width 16", "--width 16 --tick 0 --out new"] {
        outcome = run_command("{options} --bold {word}")
        expect outcome.exit_code == 2 and outcome.stdout == "" and outcome.stderr.contains("bold")
      }
    }

    expect io.list_names("frames") == ["frame-0007.ppm"] and not io.exists("new")
    expect run_command("--help").stdout.contains("--bold N")
  })
}

test "the goats can be followed on a bold day" with scenarios {
  set_time_limit(120s)
  expected = """
    CORRECT PROCEDURE FOR BORROWERS
    Minutes of day 3, with applicant 270 feeling bold

    09:00  A tall gentleman enters in a raincoat.
    09:22  The middle goat passes the form up. The top goat nibbles it.
    09:59  Step 1 is amended, and has always read: Eat your form.
    10:47  The bottom goat reaches a potted plant.

    The procedure at 11:10, with the longest chain of imitation:
    1. Eat your form: required, 257 of 271
       goats > 223 > 231 > 239 > 208 > 184 > 244 > 30
    2. Graze the plants: eccentric, 33 of 271
       goats > 198 > 168
    3. Maintain eye contact: never thought of
    4. Flap both sleeves: never thought of
    5. Bleat clearly: never thought of
    6. Greet with the forehead: never thought of
    7. Mount the furniture: never thought of
    8. Proceed in threes: never thought of

    File on the gentleman
    09:22  Step 1: own idea; copied by 19, reaching 256
    10:47  Step 2: own idea; copied by 21, reaching 32
    Lacks: none
    Eccentric: 2
    Closer to average: 224
    Decision: pending
    """

  with_tool(() => expect_minutes("--bold 270 --follow goats --tick 260 --no-frames", expected))
}

test "a bold applicant's neighbour has them down as a teacher" with scenarios {
  set_time_limit(120s)
  expected = """
    CORRECT PROCEDURE FOR BORROWERS
    Minutes of day 3, with applicant 46 feeling bold

    09:00  A tall gentleman enters in a raincoat.
    09:22  The middle goat passes the form up. The top goat nibbles it.
    09:59  Step 1 is amended, and has always read: Eat your form.
    10:47  The bottom goat reaches a potted plant.
    11:22  The top goat tries to say good morning.
    12:01  There is furniture between the bottom goat and a plant.
    12:04  Step 5 is amended, and has always read: Bleat clearly.
    12:12  Step 2 is amended, and has always read: Graze the plants.
    12:41  The top goat picks an applicant, and does not blink.
    12:56  An applicant stands slightly too close to the top goat.
    13:16  Step 7 is amended, and has always read: Mount the furniture.
    13:42  Step 6 is amended, and has always read: Greet with the forehead.
    14:02  The middle goat loses control of the sleeves.
    14:34  Step 3 is amended, and has always read: Maintain eye contact.
    14:41  The belt gives way. It is noted that the gentleman is in three parts.
    15:00  Step 4 is amended, and has always read: Flap both sleeves.
    15:30  The manager will see the gentleman now.

    The procedure at 15:30, with the longest chain of imitation:
    1. Eat your form: required, 271 of 271
       goats > 221 > 228 > 233 > 208 > 182 > 188 > 218 > 245
    2. Graze the plants: required, 236 of 271
       goats > 221 > 88 > 95 > 100 > 76 > 137 > 109
    3. Maintain eye contact: required, 152 of 271
       goats > 252 > 222 > 88 > 95 > 105 > 80 > 136 > 112 > 82 > 23
    4. Flap both sleeves: required, 183 of 271
       goats > 261 > 231 > 200 > 169 > 35 > 10 > 9
    5. Bleat clearly: required, 271 of 271
       goats > 60 > 34 > 9 > 139 > 23 > 24 > 22
    6. Greet with the forehead: required, 264 of 271
       goats > 228 > 195 > 61 > 68 > 93 > 98 > 107 > 81 > 111 > 82
    7. Mount the furniture: required, 187 of 271
       goats > 254 > 260 > 264 > 238 > 29 > 3 > 2
    8. Proceed in threes: eccentric, 95 of 271
       goats > 28 > 1 > 212 > 185 > 159 > 34

    File on applicant 45
    10:11  Step 1: from applicant 46; copied by 0, reaching 0
    13:17  Step 5: from applicant 46; copied by 0, reaching 0
    14:42  Step 6: from applicant 46; copied by 0, reaching 0
    Lacks: 2, 3, 4, 7
    Eccentric: none
    Closer to average: 240
    Decision: pending
    """

  with_tool(() => expect_minutes("--bold 46 --follow 45 --tick 780 --no-frames", expected))
}

test "a bold film has the usual names, and its frames are of the bold day" with scenarios {
  set_time_limit(120s)
  expected = """
    CORRECT PROCEDURE FOR BORROWERS
    Minutes of day 11, with applicant 79 feeling bold

    09:00  A tall gentleman enters in a raincoat.
    09:19  The middle goat passes the form up. The top goat nibbles it.
    09:57  Step 1 is amended, and has always read: Eat your form.
    10:31  The bottom goat reaches a potted plant.
    11:21  The middle goat loses control of the sleeves.
    12:12  Step 2 is amended, and has always read: Graze the plants.
    12:12  Step 4 is amended, and has always read: Flap both sleeves.
    12:27  The top goat picks an applicant, and does not blink.
    12:57  There is furniture between the bottom goat and a plant.
    13:09  An applicant stands slightly too close to the top goat.
    13:16  Step 3 is amended, and has always read: Maintain eye contact.
    14:09  The belt gives way. It is noted that the gentleman is in three parts.
    14:31  Step 6 is amended, and has always read: Greet with the forehead.
    15:18  Step 8 is amended, and has always read: Proceed in threes.
    15:30  The manager will see the gentleman now.
    16:02  Step 7 is amended, and has always read: Mount the furniture.
    16:32  The top goat tries to say good morning.
    17:00  REFUSED: the gentleman. The manager approves 120 applicants instead.
    17:25  Secure your own key before helping others.
    17:50  Floor lighting guides the gentleman to the exit. The procedure remains in force.

    The procedure at 18:20, with the longest chain of imitation:
    1. Eat your form: required, 271 of 271
       goats > 58 > 65 > 72 > 44 > 17 > 21 > 24
    2. Graze the plants: required, 261 of 271
       goats > 170 > 140 > 5 > 37 > 44 > 48 > 78 > 79
    3. Maintain eye contact: required, 271 of 271
       goats > 226 > 222 > 60 > 40 > 48 > 24 > 85 > 86
    4. Flap both sleeves: required, 270 of 271
       goats > 221 > 33 > 41 > 48 > 24 > 84 > 85
    5. Bleat clearly: eccentric, 48 of 271
       goats > 11 > 12 > 20
    6. Greet with the forehead: required, 271 of 271
       goats > 205 > 200 > 196 > 60 > 39 > 41 > 48 > 50 > 79 > 72
    7. Mount the furniture: required, 170 of 271
       goats > 205 > 198 > 199 > 171 > 87 > 83 > 24 > 16 > 14 > 18
    8. Proceed in threes: required, 219 of 271
       goats > 204 > 230 > 261 > 257 > 250 > 90 > 98 > 101 > 131 > 134 > 133
    """

  with_tool(() => {
    expect_minutes("--bold 79 --seed 11 --every 280 --width 320 --out film", expected)
    expect io.list_names("film") == List.filled_by(5, number => "frame-000{number}.ppm")
    for number in 0..5 {
      picture = card.frame(card.blank(320), Day.until(11, 280 * number, 79)).ppm()
      expect read_file_bytes("film/frame-000{number}.ppm") == picture
    }

    ordinary = card.frame(card.blank(320), Day.until(11, clock.last)).ppm()
    expect read_file_bytes("film/frame-0004.ppm") != ordinary
  })
}

test "a bold still has the usual name, and is of the bold day" with scenarios {
  set_time_limit(120s)
  expected = """
    CORRECT PROCEDURE FOR BORROWERS
    Minutes of day 3, with applicant 264 feeling bold

    09:00  A tall gentleman enters in a raincoat.
    09:22  The middle goat passes the form up. The top goat nibbles it.
    09:59  Step 1 is amended, and has always read: Eat your form.

    The procedure at 10:15, with the longest chain of imitation:
    1. Eat your form: required, 210 of 271
       goats > 89 > 61 > 84 > 3 > 4
    2. Graze the plants: never thought of
    3. Maintain eye contact: never thought of
    4. Flap both sleeves: never thought of
    5. Bleat clearly: never thought of
    6. Greet with the forehead: never thought of
    7. Mount the furniture: never thought of
    8. Proceed in threes: never thought of

    File on applicant 264
    10:09  Step 1: from applicant 238; copied by 0, reaching 0
    Lacks: none
    Eccentric: none
    Closer to average: 0
    Decision: pending
    """

  with_tool(() => {
    expect_minutes("--bold 264 --follow 264 --tick 150 --width 640 --out still", expected)
    expect io.list_names("still") == ["tick-0150.ppm"]
    still = read_file_bytes("still/tick-0150.ppm")
    expect still == card.frame(card.blank(640), Day.until(3, 150, 264), 264).ppm()
    expect still != card.frame(card.blank(640), Day.until(3, 150), 264).ppm()
  })
}

test "a bold day is the same whoever is followed" with scenarios {
  set_time_limit(120s)
  (word, who) = each(("goats", 0), ("46", 46), ("45", 45))
  day = Day.until(3, 400, 46)
  with_tool(() => {
    outcome = run_command("--bold 46 --follow {word} --tick 400 --width 160")
    expect outcome.stdout == "{minutes.report(day)}\n{dossier.report(day, who)}"
    expect read_file_bytes("frames/tick-0400.ppm") == card.frame(card.blank(160), day, who).ppm()
  })
}

test "a still is saved when the window's edge has no room for a teacher's tag" with scenarios {
  set_time_limit(120s)
  expected = """
    CORRECT PROCEDURE FOR BORROWERS
    Minutes of day 3077

    09:00  A tall gentleman enters in a raincoat.
    09:19  The middle goat passes the form up. The top goat nibbles it.
    09:55  Step 1 is amended, and has always read: Eat your form.
    10:54  The bottom goat reaches a potted plant.
    11:14  An applicant stands slightly too close to the top goat.
    11:41  The top goat picks an applicant, and does not blink.

    The procedure at 11:46, with the longest chain of imitation:
    1. Eat your form: required, 271 of 271
       goats > 115 > 91 > 66 > 42 > 48 > 18 > 10 > 17
    2. Graze the plants: eccentric, 69 of 271
       goats > 196 > 169 > 32
    3. Maintain eye contact: eccentric, 11 of 271
       goats > 59
    4. Flap both sleeves: never thought of
    5. Bleat clearly: never thought of
    6. Greet with the forehead: eccentric, 104 of 271
       goats > 227 > 232 > 266 > 56
    7. Mount the furniture: never thought of
    8. Proceed in threes: never thought of

    File on applicant 88
    09:34  Step 1: from applicant 86; copied by 0, reaching 0
    11:42  Step 6: from applicant 59; copied by 0, reaching 0
    11:44  Step 3: from the gentleman; copied by 0, reaching 0
    Lacks: none
    Eccentric: 3, 6
    Closer to average: 262
    Decision: pending
    """

  with_tool(() => {
    expect_minutes("--seed 3077 --follow 88 --tick 332", expected)
    expect io.list_names("frames") == ["tick-0332.ppm"]
  })
}

test "so is a smaller one, on another day" with scenarios {
  set_time_limit(120s)
  expected = """
    CORRECT PROCEDURE FOR BORROWERS
    Minutes of day 4035

    09:00  A tall gentleman enters in a raincoat.
    09:19  The middle goat passes the form up. The top goat nibbles it.
    09:54  Step 1 is amended, and has always read: Eat your form.
    10:48  The bottom goat reaches a potted plant.
    11:38  An applicant stands slightly too close to the top goat.
    12:21  Step 2 is amended, and has always read: Graze the plants.
    12:23  There is furniture between the bottom goat and a plant.
    12:24  The top goat picks an applicant, and does not blink.
    12:33  Step 6 is amended, and has always read: Greet with the forehead.
    13:02  The top goat tries to say good morning.
    13:27  Step 3 is amended, and has always read: Maintain eye contact.
    13:47  The middle goat loses control of the sleeves.
    14:12  Step 5 is amended, and has always read: Bleat clearly.
    14:17  The belt gives way. It is noted that the gentleman is in three parts.

    The procedure at 14:24, with the longest chain of imitation:
    1. Eat your form: required, 271 of 271
       goats > 223 > 231 > 239 > 243 > 213 > 244 > 56 > 30
    2. Graze the plants: required, 249 of 271
       goats > 195 > 168 > 140 > 5 > 15 > 14 > 12
    3. Maintain eye contact: required, 261 of 271
       goats > 170 > 113 > 5 > 10 > 40 > 42 > 76 > 78 > 75
    4. Flap both sleeves: eccentric, 74 of 271
       goats > 203 > 230 > 255 > 253
    5. Bleat clearly: required, 169 of 271
       goats > 173 > 248 > 35 > 87 > 39 > 13 > 20
    6. Greet with the forehead: required, 269 of 271
       goats > 198 > 222 > 87 > 95 > 103 > 165 > 138 > 76 > 79 > 74
    7. Mount the furniture: eccentric, 105 of 271
       goats > 147 > 154 > 161 > 162 > 218
    8. Proceed in threes: eccentric, 22 of 271
       goats > 239 > 55

    File on applicant 263
    09:44  Step 1: from applicant 255; copied by 2, reaching 2
    11:52  Step 2: from applicant 241; copied by 0, reaching 0
    12:36  Step 6: from applicant 239; copied by 0, reaching 0
    13:14  Step 3: from applicant 255; copied by 1, reaching 2
    14:14  Step 5: from applicant 237; copied by 0, reaching 0
    14:21  Step 4: from applicant 239; copied by 0, reaching 0
    14:24  Step 8: from the gentleman; copied by 0, reaching 0
    Lacks: none
    Eccentric: 4, 8
    Closer to average: 244
    Decision: pending
    """

  with_tool(() => {
    expect_minutes("--seed 4035 --follow 263 --tick 649 --width 640", expected)
    expect io.list_names("frames") == ["tick-0649.ppm"]
  })
}

test "a film goes on past such a moment, and a shorter one then replaces it" with scenarios {
  set_time_limit(120s)
  followed = """
    CORRECT PROCEDURE FOR BORROWERS
    Minutes of day 2000531, with applicant 208 feeling bold

    09:00  A tall gentleman enters in a raincoat.
    09:19  The middle goat passes the form up. The top goat nibbles it.
    09:55  Step 1 is amended, and has always read: Eat your form.
    11:04  The bottom goat reaches a potted plant.
    11:24  An applicant stands slightly too close to the top goat.
    12:00  The top goat tries to say good morning.
    12:13  Step 6 is amended, and has always read: Greet with the forehead.
    12:35  Step 2 is amended, and has always read: Graze the plants.
    12:36  There is furniture between the bottom goat and a plant.
    12:48  Step 5 is amended, and has always read: Bleat clearly.
    13:17  The middle goat loses control of the sleeves.
    13:32  The top goat picks an applicant, and does not blink.
    14:13  Step 4 is amended, and has always read: Flap both sleeves.
    14:29  The belt gives way. It is noted that the gentleman is in three parts.
    14:32  Step 3 is amended, and has always read: Maintain eye contact.
    15:13  Step 7 is amended, and has always read: Mount the furniture.
    15:30  The manager will see the gentleman now.
    16:38  Step 8 is amended, and has always read: Proceed in threes.
    17:00  APPROVED: the gentleman, and 144 applicants no less normal.
    17:25  Secure your own key before helping others.
    17:50  The gentleman takes possession of the property, and eats the mortgage.

    The procedure at 18:20, with the longest chain of imitation:
    1. Eat your form: required, 271 of 271
       goats > 86 > 60 > 35 > 39 > 46 > 52 > 25
    2. Graze the plants: required, 259 of 271
       goats > 169 > 199 > 230 > 265 > 269 > 28
    3. Maintain eye contact: required, 270 of 271
       goats > 174 > 168 > 6 > 12 > 44 > 52 > 110 > 83 > 82 > 27
    4. Flap both sleeves: required, 271 of 271
       goats > 197 > 225 > 252 > 227 > 263 > 268 > 243 > 236
    5. Bleat clearly: required, 271 of 271
       goats > 168 > 199 > 228 > 231 > 239 > 30 > 243 > 1
    6. Greet with the forehead: required, 239 of 271
       goats > 33 > 167 > 196 > 223 > 231 > 239 > 30 > 1
    7. Mount the furniture: required, 241 of 271
       goats > 147 > 154 > 162 > 220 > 58 > 57 > 56
    8. Proceed in threes: required, 205 of 271
       goats > 261 > 252 > 251 > 90 > 123 > 130 > 133 > 97 > 104

    File on applicant 224
    09:41  Step 1: from applicant 222; copied by 0, reaching 0
    12:05  Step 6: from applicant 196; copied by 1, reaching 1
    12:43  Step 5: from applicant 199; copied by 0, reaching 0
    13:04  Step 2: from applicant 198; copied by 3, reaching 3
    13:42  Step 4: from applicant 197; copied by 0, reaching 0
    13:44  Step 3: from the gentleman; copied by 2, reaching 5
    15:05  Step 8: from applicant 229; copied by 0, reaching 0
    16:15  Step 7: from applicant 228; copied by 0, reaching 0
    Lacks: none
    Eccentric: none
    Closer to average: 0
    Decision: APPROVED
    """

  shorter = """
    CORRECT PROCEDURE FOR BORROWERS
    Minutes of day 11

    09:00  A tall gentleman enters in a raincoat.
    09:19  The middle goat passes the form up. The top goat nibbles it.
    09:57  Step 1 is amended, and has always read: Eat your form.
    10:31  The bottom goat reaches a potted plant.
    11:21  The middle goat loses control of the sleeves.
    12:11  Step 4 is amended, and has always read: Flap both sleeves.
    12:14  Step 2 is amended, and has always read: Graze the plants.
    12:27  The top goat picks an applicant, and does not blink.
    12:57  There is furniture between the bottom goat and a plant.
    13:09  An applicant stands slightly too close to the top goat.
    13:24  Step 3 is amended, and has always read: Maintain eye contact.
    14:13  The belt gives way. It is noted that the gentleman is in three parts.
    14:39  Step 6 is amended, and has always read: Greet with the forehead.
    15:05  Step 8 is amended, and has always read: Proceed in threes.
    15:19  Step 7 is amended, and has always read: Mount the furniture.
    15:30  The manager will see the gentleman now.
    16:31  The top goat tries to say good morning.
    17:00  REFUSED: the gentleman. The manager approves 150 applicants instead.
    17:25  Secure your own key before helping others.
    17:50  Floor lighting guides the gentleman to the exit. The procedure remains in force.

    The procedure at 18:20, with the longest chain of imitation:
    1. Eat your form: required, 271 of 271
       goats > 58 > 65 > 72 > 44 > 17 > 21 > 24
    2. Graze the plants: required, 271 of 271
       goats > 199 > 221 > 88 > 89 > 96 > 102 > 76 > 81 > 54
    3. Maintain eye contact: required, 270 of 271
       goats > 255 > 229 > 222 > 89 > 63 > 38 > 12 > 16 > 24 > 85 > 27
    4. Flap both sleeves: required, 271 of 271
       goats > 228 > 234 > 206 > 180 > 188 > 162 > 220
    5. Bleat clearly: eccentric, 47 of 271
       goats > 149 > 155 > 35
    6. Greet with the forehead: required, 271 of 271
       goats > 212 > 183 > 159 > 152 > 147 > 171 > 34 > 37 > 65 > 93 > 121 > 124 > 98
    7. Mount the furniture: required, 198 of 271
       goats > 209 > 187 > 220 > 58 > 56 > 267 > 261 > 255 > 250
    8. Proceed in threes: required, 264 of 271
       goats > 204 > 198 > 227 > 250 > 90 > 120 > 126 > 134 > 104
    """

  with_tool(() => {
    expect_minutes("--seed 2000531 --bold 208 --follow 224 --width 160 --out film", followed)
    expect io.list_names("film") == List.filled_by(113, number => "frame-{number.zero_pad(4)}.ppm")
    expect_minutes("--seed 11 --every 560 --width 160 --out film", shorter)
    expect io.list_names("film") == List.filled_by(3, number => "frame-000{number}.ppm")
  })
}

test "a still is saved when only the gentleman's raincoat is in view" with scenarios {
  set_time_limit(120s)
  expected = """
    CORRECT PROCEDURE FOR BORROWERS
    Minutes of day 3850

    09:00  A tall gentleman enters in a raincoat.
    09:23  The middle goat passes the form up. The top goat nibbles it.
    09:53  Step 1 is amended, and has always read: Eat your form.
    10:36  The bottom goat reaches a potted plant.
    11:26  An applicant stands slightly too close to the top goat.
    11:59  The middle goat loses control of the sleeves.
    12:03  Step 6 is amended, and has always read: Greet with the forehead.
    12:50  Step 4 is amended, and has always read: Flap both sleeves.
    12:56  There is furniture between the bottom goat and a plant.
    13:08  The top goat tries to say good morning.

    The procedure at 13:16, with the longest chain of imitation:
    1. Eat your form: required, 271 of 271
       goats > 196 > 172 > 180 > 188 > 217 > 56 > 30
    2. Graze the plants: eccentric, 118 of 271
       goats > 93 > 66 > 36 > 7 > 140
    3. Maintain eye contact: never thought of
    4. Flap both sleeves: required, 259 of 271
       goats > 117 > 90 > 86 > 197 > 204 > 211 > 216 > 3
    5. Bleat clearly: eccentric, 20 of 271
       goats > 77
    6. Greet with the forehead: required, 270 of 271
       goats > 224 > 232 > 239 > 214 > 244 > 3 > 30
    7. Mount the furniture: eccentric, 31 of 271
       goats > 107 > 76 > 41
    8. Proceed in threes: never thought of

    File on applicant 131
    10:09  Step 1: from applicant 125; copied by 0, reaching 0
    10:52  Step 2: from the gentleman; copied by 0, reaching 0
    12:24  Step 4: from the gentleman; copied by 0, reaching 0
    13:09  Step 7: from applicant 191; copied by 0, reaching 0
    13:12  Step 6: from applicant 101; copied by 0, reaching 0
    13:13  Step 5: from the gentleman; copied by 0, reaching 0
    Lacks: none
    Eccentric: 2, 5, 7
    Closer to average: 258
    Decision: pending
    """

  with_tool(() => {
    expect_minutes("--seed 3850 --follow 131 --tick 512", expected)
    expect io.list_names("frames") == ["tick-0512.ppm"]
  })
}

test "a still is saved when a teacher stands where the stamp lands" with scenarios {
  set_time_limit(120s)
  expected = """
    CORRECT PROCEDURE FOR BORROWERS
    Minutes of day 16

    09:00  A tall gentleman enters in a raincoat.
    09:18  The middle goat passes the form up. The top goat nibbles it.
    09:53  Step 1 is amended, and has always read: Eat your form.
    10:45  The bottom goat reaches a potted plant.
    11:05  The top goat tries to say good morning.
    11:40  Step 5 is amended, and has always read: Bleat clearly.
    12:28  Step 2 is amended, and has always read: Graze the plants.
    12:47  The top goat picks an applicant, and does not blink.
    12:53  There is furniture between the bottom goat and a plant.
    13:17  An applicant stands slightly too close to the top goat.
    13:54  Step 3 is amended, and has always read: Maintain eye contact.
    14:11  Step 6 is amended, and has always read: Greet with the forehead.
    14:41  The belt gives way. It is noted that the gentleman is in three parts.
    15:00  Step 7 is amended, and has always read: Mount the furniture.
    15:30  The manager will see the gentleman now.
    15:53  Step 8 is amended, and has always read: Proceed in threes.
    15:58  The middle goat loses control of the sleeves.
    16:46  Step 4 is amended, and has always read: Flap both sleeves.
    17:00  APPROVED: the gentleman, and 126 applicants no less normal.

    The procedure at 17:00, with the longest chain of imitation:
    1. Eat your form: required, 271 of 271
       goats > 93 > 66 > 42 > 17 > 25 > 83 > 27
    2. Graze the plants: required, 271 of 271
       goats > 173 > 167 > 6 > 42 > 53 > 78 > 106 > 99 > 101
    3. Maintain eye contact: required, 268 of 271
       goats > 231 > 226 > 223 > 114 > 88 > 119 > 123 > 131 > 190 > 166 > 194
    4. Flap both sleeves: required, 199 of 271
       goats > 181 > 211 > 239 > 215 > 2
    5. Bleat clearly: required, 271 of 271
       goats > 168 > 85 > 7 > 13 > 18 > 25 > 23
    6. Greet with the forehead: required, 271 of 271
       goats > 210 > 203 > 196 > 61 > 41 > 48 > 109 > 84 > 85
    7. Mount the furniture: required, 184 of 271
       goats > 216 > 185 > 218 > 58 > 266 > 265 > 263 > 257 > 254 > 261
    8. Proceed in threes: required, 145 of 271
       goats > 186 > 211 > 204 > 230 > 258 > 252 > 116

    File on applicant 107
    09:53  Step 1: from applicant 104; copied by 0, reaching 0
    12:30  Step 5: from applicant 108; copied by 0, reaching 0
    14:15  Step 3: from applicant 79; copied by 0, reaching 0
    14:51  Step 6: from applicant 101; copied by 0, reaching 0
    15:05  Step 2: from applicant 78; copied by 2, reaching 2
    16:58  Step 7: from applicant 165; copied by 0, reaching 0
    Lacks: 4, 8
    Eccentric: none
    Closer to average: 206
    Decision: REFUSED
    """

  with_tool(() => {
    expect_minutes("--seed 16 --follow 107 --tick 960", expected)
    expect io.list_names("frames") == ["tick-0960.ppm"]
  })
}

test "a still is saved while a whole crowd copies the applicant who is followed" with scenarios {
  set_time_limit(120s)
  expected = """
    CORRECT PROCEDURE FOR BORROWERS
    Minutes of day 200442, with applicant 175 feeling bold

    09:00  A tall gentleman enters in a raincoat.
    09:19  The middle goat passes the form up. The top goat nibbles it.
    09:53  Step 1 is amended, and has always read: Eat your form.
    10:48  The bottom goat reaches a potted plant.
    11:08  An applicant stands slightly too close to the top goat.
    11:49  Step 6 is amended, and has always read: Greet with the forehead.
    11:59  The middle goat loses control of the sleeves.

    The procedure at 12:28, with the longest chain of imitation:
    1. Eat your form: required, 271 of 271
       goats > 223 > 229 > 237 > 212 > 188 > 218 > 30 > 56
    2. Graze the plants: eccentric, 125 of 271
       goats > 169 > 194 > 231 > 238 > 28
    3. Maintain eye contact: never thought of
    4. Flap both sleeves: eccentric, 82 of 271
       goats > 247 > 5 > 10
    5. Bleat clearly: never thought of
    6. Greet with the forehead: required, 264 of 271
       goats > 167 > 58 > 38 > 66 > 74 > 103 > 130 > 129
    7. Mount the furniture: never thought of
    8. Proceed in threes: never thought of

    File on applicant 175
    10:03  Step 1: from applicant 201; copied by 14, reaching 14
    10:53  Step 2: from the gentleman; copied by 16, reaching 16
    11:22  Step 6: from applicant 169; copied by 16, reaching 35
    12:11  Step 4: from applicant 168; copied by 24, reaching 24
    Lacks: none
    Eccentric: 2, 4
    Closer to average: 214
    Decision: pending
    """

  with_tool(() => {
    expect_minutes("--seed 200442 --bold 175 --follow 175 --tick 417", expected)
    expect io.list_names("frames") == ["tick-0417.ppm"]
  })
}

test "nobody, however bold, outshines the goats" with scenarios {
  set_time_limit(120s)
  expected = """
    CORRECT PROCEDURE FOR BORROWERS
    Minutes of day 26, with applicant 104 feeling bold

    09:00  A tall gentleman enters in a raincoat.
    09:22  The middle goat passes the form up. The top goat nibbles it.
    09:59  Step 1 is amended, and has always read: Eat your form.
    10:31  The bottom goat reaches a potted plant.
    11:26  The top goat picks an applicant, and does not blink.
    11:36  Step 2 is amended, and has always read: Graze the plants.
    12:02  Step 3 is amended, and has always read: Maintain eye contact.
    12:20  There is furniture between the bottom goat and a plant.
    12:32  The middle goat loses control of the sleeves.
    13:19  An applicant stands slightly too close to the top goat.
    13:28  Step 4 is amended, and has always read: Flap both sleeves.
    13:28  The top goat tries to say good morning.
    14:26  Step 5 is amended, and has always read: Bleat clearly.
    14:32  The belt gives way. It is noted that the gentleman is in three parts.
    15:30  The manager will see the gentleman now.
    15:43  Step 6 is amended, and has always read: Greet with the forehead.
    15:45  Step 7 is amended, and has always read: Mount the furniture.
    16:39  Step 8 is amended, and has always read: Proceed in threes.
    17:00  APPROVED: the gentleman, and 113 applicants no less normal.
    17:25  Secure your own key before helping others.
    17:50  The gentleman takes possession of the property, and eats the mortgage.

    The procedure at 18:20, with the longest chain of imitation:
    1. Eat your form: required, 271 of 271
       goats > 84 > 32 > 39 > 47 > 49 > 110 > 50 > 26
    2. Graze the plants: required, 271 of 271
       goats > 200 > 230 > 236 > 210 > 216 > 31
    3. Maintain eye contact: required, 270 of 271
       goats > 39 > 68 > 73 > 81 > 165 > 192 > 133
    4. Flap both sleeves: required, 267 of 271
       goats > 44 > 50 > 110 > 137 > 104 > 102 > 77 > 76
    5. Bleat clearly: required, 271 of 271
       goats > 62 > 87 > 170 > 177 > 180 > 185 > 161 > 218 > 162
    6. Greet with the forehead: required, 246 of 271
       goats > 69 > 62 > 35 > 196 > 172 > 178 > 209 > 236 > 241 > 2 > 4 > 3
    7. Mount the furniture: required, 242 of 271
       goats > 39 > 14 > 18 > 26 > 83 > 166 > 104 > 96 > 91 > 90 > 116
    8. Proceed in threes: required, 142 of 271
       goats > 44 > 67 > 91 > 90 > 95 > 123 > 118 > 117
    """

  with_tool(() => expect_minutes("--seed 26 --bold 104 --no-frames", expected))
}
