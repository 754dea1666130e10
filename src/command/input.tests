// Options and pictures that are refused.
import server/scenarios { read_file_bytes, run_command, write_file }
import ./machine { contents_of, refusal, with_tool }

test "bad input is refused before anything is written" with scenarios {
  with_tool(() => {
    write_file("notes.png", "hello")
    expect run_command("sky.png x.png -o out") == refusal(2, "x.png: no such file or folder")
    expect run_command("sky.png notes.png -o out") == refusal(2, "notes.png: it isn't a PNG file")
    expect run_command("notes.png x.png -o out") == refusal(2, "notes.png: it isn't a PNG file")
    expect run_command("x.png notes.png -o out") == refusal(2, "x.png: no such file or folder")
    expect run_command("sky.png old/Sky.png -o out")
      == refusal(2, "sky.png and old/Sky.png would have the same output files")
    for options in ["-t 0", "-t 257", "-p 0", "-p 257", "-c 1", "-c 257", "-s -1", "-s 101"] {
      expect run_command("sky.png -o out {options}").exit_code == 2
    }

    expect run_command("-o out").exit_code == 2
    expect read_file_bytes("out/palettes.bin") is none
  })
}

test "a palette has from 2 to 256 colors" with scenarios {
  with_tool(() => {
    write_file("t.png", "hello")
    command = "t.png -o out {each("", "--share --max-tiles 2")}"
    expect run_command("{command} -c 256") == refusal(2, "t.png: it isn't a PNG file")
    expect run_command("{command} -c {each(1, 257)}")
      == refusal(2, "--colors must be 2 to 256 (see --help)")
  })
}

test "the options for sharing need --share, before any picture is read" with scenarios {
  with_tool(() => {
    write_file("notes.png", "hello")
    picture = each("a.png", "notes.png", "missing.png")
    expect run_command("{picture} -o out --no-flips") == refusal(2, "--no-flips needs --share")
    expect run_command("{picture} -o out --max-tiles {each("512", "65536", "1 --no-flips")}")
      == refusal(2, "--max-tiles needs --share")
    expect contents_of("out").is_empty()
  })
}

test "the limit on tiles is from 1 to 65536" with scenarios {
  with_tool(() => {
    write_file("notes.png", "hello")
    (arguments, reason) = each(
      ("notes.png --max-tiles 0", "65536"),
      ("notes.png --max-tiles 65537", "65536"),
      ("notes.png --no-flips --max-tiles 65536", "it isn't a PNG file"),
      ("missing.png --max-tiles 1", "missing.png: no such file"),
    )

    result = run_command("{arguments} -o out --share")
    expect result.exit_code == 2 and result.stdout == "" and result.stderr.contains(reason)
  })
}

test "the depth is from 1 to 8, and is checked before any picture is read" with scenarios {
  with_tool(() => {
    write_file("notes.png", "hello")
    for picture in ["a.png", "notes.png", "missing.png"] {
      for wrong in ["0", "9", "555", "-1"] {
        expect run_command("{picture} -o out --depth {wrong}")
          == refusal(2, "--depth must be 1 to 8 (see --help)")
      }
    }

    expect run_command("notes.png -o out --depth 1") == refusal(2, "notes.png: it isn't a PNG file")
    expect run_command("missing.png -o out --depth 8 --share --max-tiles 512")
      == refusal(2, "missing.png: no such file or folder")
    expect run_command("notes.png -o out --depth 5 --max-tiles 512")
      == refusal(2, "--max-tiles needs --share")
    expect contents_of("out").is_empty()
  })
}

test "the first thing that's wrong is the one that's named" with scenarios {
  with_tool(() => {
    for path in ["a.png", "old/A.png"] { write_file(path, "hello") }
    (arguments, message) = each(
      ("a.png old/A.png -o out", "a.png and old/A.png would have the same output files"),
      ("a.png missing.png -o out", "a.png: it isn't a PNG file"),
      ("a.png -o out --no-flips --max-tiles 4", "--max-tiles needs --share"),
      ("a.png -o out -t 257", "--tile must be 1 to 256 (see --help)"),
      ("a.png -o out -s 101", "--seam-weight must be 0 to 100 (see --help)"),
      ("a.png", "--out is needed (see --help)"),
    )

    expect run_command(arguments) == refusal(2, message)
    expect contents_of("out").is_empty()
  })
}
