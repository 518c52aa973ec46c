// Plates whose caps get their own seeds from --vary.
import server/scenarios { CommandResult, read_file, run_command }
import /src/main { with_tool }
import ./helpers {
  refusal, run_on_plate, saved, saved_diagram, saved_pair, saved_print, small_sheet,
}

const six_places: List<Text> = [
  "--at 35,35", "--at 95,40", "--at 155,33", "--at 45,95", "--at 105,100", "--at 160,92",
]

const one_species = "--sheet 210,135 --size 40 --outline wavy --roughness 70 --draft 50"

test "--vary grows six different caps from six places" with scenarios {
  (vary, kinds) = each(("--vary", 6), ("", 1))
  with_tool(() => {
    expect run_on_plate(six_places.join("\n"), "{vary} {one_species} --pixels 400")
      == CommandResult {}
    caps = List.filled_by(6, index => saved_diagram("line-{index + 1}-"))
    expect Set.of(caps.map(cap => "{cap.rim.map(corner => corner.x)}")).size == kinds
    expect Set.of(caps.map(cap => "{cap.gills[0].map(place => place.x)}")).size == kinds
  })
}

test "the batch changes a varied print, and the order of the lines doesn't" with scenarios {
  with_tool(() => {
    settings = "--vary {one_species} --spacing 3 --pixels 100"
    expect run_on_plate(six_places.join("\n"), settings) == CommandResult {}
    first = saved_print()
    expect run_on_plate(six_places.reversed().join("\n"), settings) == CommandResult {}
    expect saved_print() == first
    expect run_on_plate(six_places.join("\n"), "{settings} --seed 2") == CommandResult {}
    expect saved_print() != first
  })
}

const tight_sheet = "--sheet 60.2,53.7 --size 60 --roughness 100 --pixels 100"

test "a varied plate is refused just where the specimens that grew don't fit" with scenarios {
  (contents, arguments, expected) = each(
    ("--at 30.37,26.76 --seed 8\n", "{tight_sheet} --seed 7", CommandResult {}),
    (
      "--at 30.37,26.76 --seed 7\n",
      "{tight_sheet} --seed 8",
      refusal("line 1: the cap's rim or stem goes past the edge of the sheet"),
    ),
    (
      "--at 30.37,26.76\n",
      "{tight_sheet} --seed 8",
      refusal("line 1: the cap's rim or stem goes past the edge of the sheet"),
    ),
    (
      "--at 1e308,-1e308\n",
      "{small_sheet}",
      refusal("line 1: the cap's rim or stem goes past the edge of the sheet"),
    ),
    (
      "--at 25,25\n--at 70,70\n",
      "--sheet 100,100 --size 30 --pixels 100 --seed 9223372036854775807",
      CommandResult {},
    ),
    (
      "--at 30,30\n--at 58,58\n",
      "{small_sheet} --size 40",
      refusal("line 2: the cap overlaps line 1"),
    ),
  )
  with_tool(() => {
    expect run_on_plate(contents, "--vary {arguments}") == expected
  })
}

test "--vary needs a plate, takes no value and isn't for a line" with scenarios {
  with_tool(() => {
    expect run_command("--vary --pixels 100") == refusal("--vary needs --plate (see --help)")
    expect run_on_plate("--at 50,50", each("--vary=3", "--vary 3")).exit_code == 2
    expect run_on_plate("--at 25,25\n--at 70,70 --vary\n", "--sheet 100,100 --size 30 --pixels 100")
      == refusal("line 2: --vary isn't an option for one cap")
    expect read_file("underside.svg") is none
  })
}

// The seed in the title that begins a line's group, in the saved diagram.
fn reported_seed(line: Int) -> Int? {
  svg = saved("underside.svg")
  group = try (try svg.cut_text("<g id=\"line-{line}\" ").1).cut('>').1
  (try group.trim_start().strip_prefix("<title>seed ")).cut_text("</title>").0.to_int()
}

test "the diagram gives each cap's seed, chosen or its own, only with --vary" with scenarios {
  with_tool(() => {
    expect run_on_plate(six_places.join("\n"), "--vary {one_species} --pixels 400")
      == CommandResult {}
    expect Set.of([1, 2, 3, 4, 5, 6].filter_map(line => reported_seed(line))).size == 6
    expect reported_seed(1) == 16_568_281

    own = "--at 30.37,26.76 --seed 8\n"
    expect run_on_plate(own, "--vary {tight_sheet} --seed 7") == CommandResult {}
    expect reported_seed(1) == 8
    expect run_on_plate(own, "{tight_sheet} --seed 7") == CommandResult {}
    expect reported_seed(1) is none
  })
}

test "writing any of the reported seeds on their lines changes neither picture" with scenarios {
  set_time_limit(120s)
  batch = each(1, -3, Int.max_value(), Int.min_value())
  lines: List<Text> = ["--at 15,15", "--at 45,20 --pores", "--at 30,45 --turn 70 --outline fan"]
  settings = "--sheet 60,60 --size 20 --spacing 2 --draft 50 --pixels 60"
  with_tool(() => {
    expect run_on_plate(lines.join("\n"), "--vary --seed {batch} {settings}") == CommandResult {}
    expected = saved_pair()
    written = List.filled_by(3, index => {
      "{lines[index]} --seed {reported_seed(index + 1) else panic("the cap has no title")}"
    })

    for choice in 1..8 {
      mixed = List.filled_by(3, index => {
        if ((choice >> index) & 1) == 1 { written[index] } else { lines[index] }
      })

      expect run_on_plate(mixed.join("\n"), "--vary --seed {batch} {settings}") == CommandResult {}
      expect saved_pair() == expected
    }

    // Without --vary, the same specimens grow, and only their titles are gone.
    expect run_on_plate(written.join("\n"), settings) == CommandResult {}
    expect saved_print() == expected.0
    expect saved("underside.svg").lines()
      == expected.1.lines().filter(line => not line.starts_with("<title>seed "))
  })
}
