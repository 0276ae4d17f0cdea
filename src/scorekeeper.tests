// These tests run whole copies of the game on a simulated machine, and type at their terminals.
import file_details
import io
import system { FsError }
import server/scenarios { main_host, read_file, wait }
import ./keys { ctrl_c }
import ./machine {
  disk_changes, go_on, home, home_file, open, play_run, press, results_of, screen, table_in,
}
import ./main as program
import ./player { Play, best_text, current_round }
import ./rows { below_top_row, top_row }

test "two games on one file keep each other's runs, and each marks its own" with scenarios {
  scenarios.run(program.main, autostart: false, () => {
    first = open("--rush --scores shared")
    second = open("--rush --scores shared")
    expect table_in(results_of(first, "4a f")) == ["1. 78 5 0 42 ← this run"]
    expect table_in(results_of(second, "c f")) == ["1. 78 5 0 42", "2. 68 4 0 42 ← this run"]
  })
}

test "two runs that end at the same moment are both kept" with scenarios {
  scenarios.run(program.main, autostart: false, () => {
    games = ["c f", "4a f"].map(basket => {
      game = open("--rush --scores shared")
      _ = press(game, "\r{basket}", "Prices held")
      game
    })

    wait(92s)
    tables = games.map(game => table_in(press(game, "\r", "Rush hour is over")))
    expect tables.has(["1. 78 1 0 42 ← this run", "2. 68 1 0 42"])
      or tables.has(["1. 78 1 0 42", "2. 68 1 0 42 ← this run"])
  })
}

test "a run is saved once, in the home folder, as its last receipt appears" with scenarios {
  scenarios.run(
    program.main,
    autostart: false,
    settings: [home],
    files: [("/home/ada/x", "")],
    () => {
      game = open("--rush")
      play_run(game, "c f")
      if each(true, false) { game.signal(:kill) } else { _ = go_on(game, "Rush hour is over") }
      expect read_file(home_file) is not none

      // The same score again ranks below it, and a run of 0 only shows the table.
      next = open("--rush")
      expect table_in(results_of(next, "c f")) == ["1. 68 4 0 42", "2. 68 4 0 42 ← this run"]
      results = results_of(next, "9c 9f")
      expect table_in(results) == ["1. 68 4 0 42", "2. 68 4 0 42"]
        and results.contains("in shop 43")
    },
  )
}

test "reading the rules after a run leaves it saved once, and marked" with scenarios {
  scenarios.run(program.main, autostart: false, () => {
    game = open("--rush --scores best")
    results = results_of(game, "c f")
    saved = read_file("best")
    expect not press(game, "?", "Rush hour: shop until").contains("to beat")
    expect press(game, "?", "Rush hour is over") == results
    expect table_in(results) == ["1. 68 4 0 42 ← this run"] and read_file("best") == saved
  })
}

test "Ctrl-C quits from the rules, over the shelves or a receipt, and saves nothing"
    with scenarios {
  scenarios.run(program.main, autostart: false, () => {
    game = open("--rush --scores best")
    _ = press(game, each("\r?", "\rc f\r?"), "Esc or Enter go back")
    game.type_text(ctrl_c)
    expect game.wait_for_exit(1s) == 130 and read_file("best") is none
  })
}

test "a run that scores 0 or is quit isn't saved" with scenarios {
  scenarios.run(program.main, autostart: false, () => {
    game = open("--rush --scores best")
    if each(true, false) {
      results = results_of(game, "9c 9f")
      expect results.contains("wasn't saved, since it scored 0") and results.contains("No runs yet")
    } else {
      _ = press(game, "\rc 2d e\r", "Earned 60s")
      if each(true, false) { _ = go_on(game, "List 2") }
    }

    game.type_text(ctrl_c)
    expect game.wait_for_exit(1s) == 130 and read_file("best") is none
  })
}

test "y after q exits with 0, Ctrl-C after q doesn't ask, and neither saves" with scenarios {
  (key, code) = each(("y", 0), (ctrl_c, 130))
  scenarios.run(program.main, autostart: false, () => {
    game = open("--rush --scores best")
    _ = press(game, "\rc 2d e\r", "Earned 60s")
    wait(1s)
    _ = press(game, "q", "This run won't be saved")
    game.type_text(key)
    expect game.wait_for_exit(1s) == code and read_file("best") is none
  })
}

test "q asks even in a run with no points, and a capital Y doesn't answer" with scenarios {
  scenarios.run(program.main, autostart: false, () => {
    game = open("--rush")
    game.resize(80, 22)
    _ = press(game, "\r9c 9f\r", ": 0 points")
    wait(1s)
    _ = press(game, "q", "Quit?")
    expect not press(game, "Y", "Enter go on").contains("Quit?") and game.wait_for_exit(1s) is none
    _ = press(game, "q", "Quit?")
    game.type_text(ctrl_c)
    expect game.wait_for_exit(1s) == 130
  })
}

test "the shop after the last is shop 0, and runs of 0 make no file" with scenarios {
  scenarios.run(
    program.main,
    autostart: false,
    settings: [home],
    files: [("/home/ada/x", "")],
    () => {
      game = open("--rush", seed: 4294967295)
      game.resize(80, 22)
      for shop in ["4294967295", "0"] {
        expect results_of(game, "9c 9f").contains("0 points, 3 baskets and 0 stars in shop {shop} ")
      }

      expect read_file(home_file) is none
    },
  )
}

test "a run whose clock was stopped by a small window is saved like any other" with scenarios {
  scenarios.run(program.main, autostart: false, () => {
    game = open("--rush --scores best")
    _ = press(game, "\rc f", "Prices held")
    game.resize(80, 21)
    wait(200s)
    game.resize(80, 24)
    _ = press(game, "", "Prices held")
    wait(92s)
    expect table_in(go_on(game, "Rush hour is over")) == ["1. 68 1 0 42 ← this run"]
  })
}

test "Ctrl-C waits for a save that's under way" with scenarios {
  scenarios.run(program.main, autostart: false, files: [("best", "")], () => {
    game = open("--rush --scores best")
    _ = press(game, "\rc f", "Prices held")
    expect main_host().edit_disk((edit disk) => disk.stall("best"))
    wait(91s)
    game.type_text(ctrl_c)
    expect game.wait_for_exit(1s) is none
    _ = main_host().edit_disk((edit disk) => disk.stall(none))
    expect game.wait_for_exit(1s) == 130 and (read_file("best") else "").contains(`"points":68`)
  })
}

test "a run that ranks below five others doesn't get in, but does at another pace" with scenarios {
  scenarios.run(program.main, autostart: false, () => {
    main_host().run_function(
      () => for points in [300, 200, 200, 150, 100] {
        _ = score_file.save("best", 8, Run { points, baskets: 4, stars: 1, shop: 4294967295 })
      }
    )

    other_pace = results_of(open("--rush --scores best --seconds 20"), "c f")
    expect table_in(other_pace) == ["1. 68 4 0 42 ← this run"]
      and other_pace.contains("--seconds 20")

    results = results_of(open("--rush --scores best"), "c f")
    expect table_in(results).map(row => row.trim_suffix(" 4 1 4294967295"))
      == ["1. 300", "2. 200", "3. 200", "4. 150", "5. 100"]
    expect results.contains("didn't get into the best 5") and not results.contains("…")
  })
}

test "a file that holds something else is left alone, and the results say so" with scenarios {
  scenarios.run(program.main, autostart: false, files: [("best", "hello")], () => {
    results = results_of(open("--rush --scores best"), each("c f", "9c 9f"))
    expect results.contains("This run wasn't saved") and results.contains("They can't be read")
    expect results.contains("something other than this game's tables (best)")
    expect read_file("best") == "hello"
  })
}

test "on a full disk the results say why and show the old table, and the next run is saved"
    with scenarios {
  scenarios.run(program.main, autostart: false, () => {
    _ = results_of(open("--rush --scores best"), "c f")
    before = read_file("best")
    main_host().edit_disk((edit disk) => disk.free_bytes = 0)
    game = open("--rush --scores best")
    results = results_of(game, "4a f")
    expect results.contains("This run wasn't saved") and results.contains("{FsError.full} (best)")
    expect table_in(results) == ["1. 68 4 0 42"] and read_file("best") == before

    main_host().edit_disk((edit disk) => disk.free_bytes = 1_000_000)
    next = table_in(results_of(game, best_text(current_round(Play.rush(43).state))))
    expect next.size == 2 and next[0].starts_with("1. 100 ") and next[0].ends_with(" 43 ← this run")
  })
}

test "with no home folder a run can be played, and the results say what to do" with scenarios {
  scenarios.run(program.main, autostart: false, settings: ["HOME="], () => {
    game = open("--rush")
    expect top_row(screen(game))
      == "Runs won't be saved: there's no home folder, so name a file with --scores"
    results = results_of(game, "c f")
    expect results.contains("This run wasn't saved")
      and results.contains("name a file with --scores")
  })
}

test "an ordinary game makes no file and changes none" with scenarios {
  scenarios.run(
    program.main,
    autostart: false,
    settings: [home],
    files: [("best", "hello")],
    () => {
      game = open(each("", "--scores best", "--scores new"))
      changes = disk_changes()
      for basket in ["c 2d e", "b c d 4e", "4a 2f", "7a 4d f 7g", "3b d 3e 6g h"] {
        _ = go_on(game, "for this list")
        _ = press(game, "{basket}\r", "Enter go on")
      }

      expect go_on(game, "The shop has closed").contains("500 of 500 points")
      expect disk_changes() == changes
      expect read_file("best") == "hello"
        and read_file("new") is none
        and read_file(home_file) is none
    },
  )
}

test "a run that the clock cut off sets the score to beat, for its own pace" with scenarios {
  scenarios.run(program.main, autostart: false, () => {
    waiting = open("--scores best")
    expect not press(waiting, "r", "Rush hour:").contains("to beat")

    game = open("--rush --scores best")
    _ = press(game, "\rc 2d e 3", "Prices held")
    wait(92s)
    expect screen(game).contains("The run is over.")
    game.type_text("q")
    expect game.wait_for_exit(1s) == 0

    _ = results_of(open("--rush --scores best"), "c f")
    expect screen(open("--rush --scores best")).contains("Score to beat: 100")
    expect not screen(open("--rush --scores best --seconds 20")).contains("to beat")
    expect not press(waiting, "r", "r rush hour").contains("to beat")
    _ = press(waiting, "r", "Score to beat: 100")
  })
}

test "with no folder, the opening rules warn, and only the last receipt says it wasn't saved"
    with scenarios {
  scenarios.run(program.main, autostart: false, () => {
    usual = screen(open("--rush --scores best"))
    game = open("--rush --scores no/x")
    expect top_row(screen(game)) == "Runs won't be saved: the file has no folder to go in (no/x)"
    expect below_top_row(screen(game)) == below_top_row(usual)

    play_run(game, "c f")
    expect screen(game).contains("This run wasn't saved.")
    wait(1s)
    game.type_text("q")
    expect game.wait_for_exit(1s) == 0
    expect not main_host().edit_disk((edit disk) => disk.is_folder("no"))
  })
}

test "only rush hour's opening rules warn of a file that holds something else" with scenarios {
  scenarios.run(program.main, autostart: false, files: [("best", "\n")], () => {
    game = open("--scores best")
    ordinary = screen(game)
    expect top_row(ordinary) == ""
    expect top_row(press(game, "r", "Rush hour:"))
      == "Runs won't be saved: the file holds something else (best)"
    expect press(game, "r", "r rush hour") == ordinary and read_file("best") == "\n"
  })
}

test "an empty or missing file gets no warning, and looking changes nothing" with scenarios {
  scenarios.run(program.main, autostart: false, files: [("scores/empty", "")], () => {
    changes = disk_changes()
    game = open("--rush --scores {each("scores/empty", "scores/new", "new")}")
    expect top_row(screen(game)) == ""
    game.type_text("q")
    expect game.wait_for_exit(1s) == 0
    expect disk_changes() == changes
    expect read_file("scores/new") is none and read_file("new") is none
  })
}

test "the opening rules and the results both say if the file is a folder" with scenarios {
  scenarios.run(program.main, autostart: false, files: [("dir/x", "")], () => {
    game = open("--rush --scores dir")
    expect top_row(screen(game)) == "Runs won't be saved: it's a folder (dir)"
    game.resize(80, 22)
    results = results_of(game, "c f")
    for text in ["They can't be read.", "This run wasn't saved:", "it's a folder (dir)"] {
      expect results.contains(text)
    }
  })
}

test "a run is saved through a link to a missing file, and the link stays" with scenarios {
  scenarios.run(program.main, autostart: false, files: [("dir/x", "")], () => {
    main_host()
      .run_function(() => file_details.make_symlink("dir/new", "link") catch e { panic("{e}") })
    game = open("--rush --scores link")
    expect top_row(screen(game)) == ""
    game.resize(80, 22)
    play_run(game, "c f")
    target =
      main_host().run_function(() => file_details.link_target("link") catch e { panic("{e}") })
    expect target.utf8() == "dir/new"
    expect read_file("dir/new")
      == `{"beat_the_prices_tables":[[8,{"runs":[{"points":68,"baskets":4,"stars":0,"shop":42}]}]]}`
  })
}

// What may become of the scores file. `can_foresee` is whether a look shows how a save will go.
table Place      | path: Str      | can_foresee: Bool {
  new_file       | "data/new"     | true
  empty_file     | "data/empty"   | true
  link           | "link"         | true
  other_contents | "data/hello"   | true
  unreadable     | "data/denied"  | true
  folder         | "data"         | true
  pipe           | "pipe"         | true
  no_folder      | "no/x"         | true
  missing_folder | "no/"          | true
  below_a_file   | "data/hello/x" | true
  broken_link    | "broken"       | true
  full_disk      | "data/new"     | false
  spoiled_later  | "data/empty"   | false
}

fn make_places() {
  io.make_folders("data")
  io.save("data/empty", "")
  io.save("data/denied", "")
  io.save("data/hello", "hello")
  file_details.make_pipe("pipe", 0x180)
  file_details.make_symlink("data/linked", "link")
  file_details.make_symlink("no/x", "broken")
}

fn has_saved_run() -> Bool {
  ["new", "empty", "linked", "hello", "denied"].any(name => {
    (read_file("data/{name}") else "").contains(`"points":68`)
  })
}

test "wherever q would quit, the screen says if the run isn't on the disk, and the rules foretell it"
    with scenarios {
  place = each(Place.all)
  scenarios.run(program.main, autostart: false, () => {
    main_host().run_function(() => make_places() catch e { panic("{e}") })
    main_host().edit_disk((edit disk) => {
      disk.denied = ["data/denied"]
      if place is :full_disk { disk.free_bytes = 0 }
    })

    changes = disk_changes()
    game = open("--rush --scores {place.path}")
    warning = top_row(screen(game))
    expect disk_changes() == changes
    if place is :spoiled_later { scenarios.write_file(place.path, "hello") }

    if each(true, false) {
      play_run(game, "c f")
    } else {
      _ = press(game, "\rc f?", "go back")
      wait(92s)
    }

    is_saved = has_saved_run()
    expect is_saved == (place is :new_file | :empty_file | :link)
    for shown in [screen(game), press(game, "?", "go back")] {
      expect shown.contains("This run wasn't saved") == not is_saved and not shown.contains("…")
    }

    _ = press(game, "?", "The run is over.")
    expect go_on(game, "Rush hour is over").contains("({place.path})") == not is_saved
    expect if is_saved or not place.can_foresee {
      warning == ""
    } else {
      warning.starts_with("Runs won't be saved: ") and warning.ends_with(" ({place.path})")
    }
  })
}
