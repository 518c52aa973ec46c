// Several runs that save at the same time.
import file_details
import tasks
import server/scenarios {
  CommandResult, check_concurrent, main_host, remove_file, run_command, write_file,
}
import /src/main { with_tool }
import ./helpers { make_two_folders, saved, saved_pair, tiny_cap }

test "two runs at once leave one run's pair" with scenarios {
  set_time_limit(120s)
  with_tool(() => check_concurrent("{tiny_cap} --seed 1", "{tiny_cap} --seed 2"))
}

test "runs at once take turns however their files are spelled, and all succeed" with scenarios {
  set_time_limit(120s)
  files = each(
    "--print one/a --diagram two/b",
    "--print alias/a --diagram one/../two/b",
    "--print links/a --diagram links/b",
    "--print two/b --diagram one/a",
    "--print one/c --diagram two/d",
    "--print two/c --diagram one/d",
    "--print one/a --diagram two/b --plate plate.txt",
  )
  with_tool(() => {
    make_two_folders()
    write_file("plate.txt", "--at 50,50")
    check_concurrent("{tiny_cap} --print one/a --diagram two/b", "{tiny_cap} --seed 2 {files}")
    expect run_command("{tiny_cap} {files}") == CommandResult {}
  })
}

test "three runs at once leave one run's pair, in any order" with scenarios {
  set_time_limit(120s)
  commands = [1, 2, 3].map(seed => "{tiny_cap} --seed {seed}")
  has_earlier_pair = each(false, true)
  with_tool(() => {
    pairs = commands.map(command => {
      expect run_command(command) == CommandResult {}
      saved_pair()
    })

    if not has_earlier_pair {
      for name in ["print.ppm", "underside.svg"] { remove_file(name) }
    }

    results = simulate(only: [], () => tasks.map_index(3, index => run_command(commands[index])))
    expect results.all(result => result.exit_code == 0) and pairs.has(saved_pair())
    expect main_host().edit_disk(disk => disk.files.size) == 2
  })
}

test "a folder that can't be locked still takes the pictures" with scenarios {
  is_readable = each(true, false)
  with_tool(() => {
    make_two_folders()
    if is_readable {
      main_host().edit_disk(disk => { disk.has_flock = false })
    } else {
      main_host().run_function(() => {
        file_details.chmod("one", 0o300) catch _ { panic("the folder is there") }
      })
    }

    expect run_command("{tiny_cap} --print one/a --diagram one/b") == CommandResult {}
    expect saved("one/b").contains("</svg>")
  })
}
