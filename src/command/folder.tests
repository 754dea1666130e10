// What a run may do to the files that are already in its folder.
import file_details
import io
import server/scenarios {
  check_concurrent, main_host, read_file_bytes, remove_file, run_command, write_file,
}
import ../png
import ./machine { contents_of, refusal, saved, spoiling, with_tool }
import ./pictures { sprite }

test "a picture is never overwritten" with scenarios {
  with_tool(() => {
    write_file("palettes.png", png.encode(sprite()))
    expect run_command("palettes.png -o .")
      == refusal(2, "palettes.png would be overwritten by the output palettes.png")
    expect saved("palettes.png") == png.encode(sprite())
    expect read_file_bytes("palettes.bin") is none
  })
}

test "a picture is never removed, even if it's named palettes.bin" with scenarios {
  with_tool(() => {
    write_file("out/palettes.bin", png.encode(sprite()))
    expect run_command("out/palettes.bin -o out")
      == refusal(2, "out/palettes.bin would be overwritten by the output palettes.bin")
    expect saved("out/palettes.bin") == png.encode(sprite())
  })
}

test "a run that would spoil other pictures is refused" with scenarios {
  with_tool(() => {
    expect run_command("a.png d.png b.png -o out").exit_code == 0
    before = contents_of("out")
    expect before.size == 12
    expect run_command("a.png -o out") == spoiling("out", "b, d")
    expect contents_of("out") == before
    expect run_command("b.png d.png a.png -o out -c 4").exit_code == 0
  })
}

test "other pictures may stay only beside the very same palettes" with scenarios {
  with_tool(() => {
    expect run_command("a.png c.png -o out").exit_code == 0
    before = contents_of("out")
    expect run_command("a.png -o out").exit_code == 0
    expect contents_of("out") == before
    remove_file("out/palettes.bin")
    expect run_command("a.png -o out") == spoiling("out", "c")
  })
}

test "a map or tiles alone aren't a picture" with scenarios {
  with_tool(() => {
    (removed, left) = each(("b.tiles", "b.map"), ("b.map", "b.tiles"))
    expect run_command("a.png b.png -o out").exit_code == 0
    remove_file("out/{removed}")
    before = contents_of("out")
    expect run_command("a.png -o out").exit_code == 0
    for name in [left, "b.preview.png"] { expect before.get(name) == saved("out/{name}") }
  })
}

test "every other refusal comes before the one about other pictures" with scenarios {
  with_tool(() => {
    expect run_command("b.png -o out").exit_code == 0
    write_file("notes.png", "hello")
    write_file("out/palettes.png", png.encode(sprite()))
    before = contents_of("out")
    (arguments, exit_code, reason) = each(
      ("notes.png", 2, "it isn't a PNG file"),
      ("out/palettes.bin", 2, "it isn't a PNG file"),
      ("out/b.tiles", 2, "it isn't a PNG file"),
      ("missing.png", 2, "missing.png: no such file"),
      ("a.png -l crimson", 2, "\"crimson\" isn't a color"),
      ("a.png old/a.png", 2, "would have the same output files"),
      ("out/palettes.png", 2, "would be overwritten"),
      ("sprite.png -c 2 -l ff0000,0000ff", 1, "can't satisfy the tile"),
    )

    result = run_command("{arguments} -o out")
    expect result.exit_code == exit_code and result.stdout == "" and result.stderr.contains(reason)
    expect contents_of("out") == before
  })
}

test "a name has to match exactly, and the folder is named as it was given" with scenarios {
  with_tool(() => {
    write_file("A.png", saved("b.png"))
    expect run_command("A.png -o out").exit_code == 0
    expect run_command("a.png -o ./out/") == spoiling("./out/", "A")
  })
}

test "palettes.bin keeps its permissions, and isn't removed if it's read-only" with scenarios {
  with_tool(() => {
    expect run_command("a.png -o out").exit_code == 0
    main_host().run_function(() => file_details.chmod("out/palettes.bin", 0o640))
    expect run_command("a.png -o out -c 4").exit_code == 0
    main_host().run_function(() => {
      expect file_details.metadata("out/palettes.bin", false)?.mode == 0o640
      file_details.chmod("out/palettes.bin", 0o444)
    })

    before = contents_of("out")
    expect run_command("a.png -o out")
      == refusal(3, "the output is incomplete: out/palettes.bin: access is denied")
    expect contents_of("out") == before
  })
}

test "a full disk is reported" with scenarios {
  with_tool(() => {
    scenarios.set_disk_fault(:full)
    result = run_command("sky.png -o out")
    expect result.exit_code == 3
      and result.stderr.starts_with("tilepal: the output is incomplete: ")
  })
}

test "a run that fails while saving doesn't leave a folder that looks complete" with scenarios {
  with_tool(() => {
    expect run_command("a.png b.png -o out").exit_code == 0
    remove_file("out/b.preview.png")
    main_host().run_function(() => io.make_folders("out/b.preview.png"))
    before = contents_of("out")
    expect run_command("a.png b.png -o out -c 4")
      == refusal(3, "the output is incomplete: out/b.preview.png: it's a folder")
    expect read_file_bytes("out/palettes.bin") is none or contents_of("out") == before

    main_host().run_function(() => io.remove("out/b.preview.png"))
    for folder in ["out", "fresh"] {
      expect run_command("a.png b.png -o {folder} -c 4").exit_code == 0
    }

    expect contents_of("out") == contents_of("fresh")
  })
}

test "two runs at once leave the files of just one" with scenarios {
  with_tool(
    () => check_concurrent("sprite.png -o out -t 2 -p 1 -c 2", "sprite.png -o out -t 2 -p 2 -c 3")
  )
}

test "the second of two runs at once is judged by what the first left" with scenarios {
  set_time_limit(120s)
  with_tool(
    () => check_concurrent("a.png -o out -p 1 -c 2", "{each("b", "c")}.png -o out -p 1 -c 2")
  )
}
