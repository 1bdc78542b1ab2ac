// What's left of the user's files when a command is refused, or fails.
import file_details
import server/scenarios {
  CommandResult, check_all_or_nothing, main_host, read_file, read_file_bytes, run_command,
  write_file,
}
import ../fixtures { thin_mesh }
import ../main { expect_refusal, on_machine, read_mesh, with_fender }

with scenarios

test "an input is never overwritten" {
  with_fender(() => {
    expect_refusal("encode fender.obj -t 1 -o ./fender.obj", "an output would overwrite fender.obj")
    expect_refusal("decode fender.obj -o fender.obj", "an output would overwrite fender.obj")
    expect_refusal(
      "encode fender.obj -t 1 -o a -p fender.obj",
      "an output would overwrite fender.obj",
    )
    expect read_mesh("fender.obj").triangles.size == 400
  })
}

test "a picture is written if it's asked for, but not over the panel file" {
  with_fender(() => {
    write_file("thin.obj", "v 0 0 0\nv 90 0 0\nv 0 1 0\nf 1 2 3\n")
    expect run_command("encode thin.obj -t 0.1 -o a -p a.png").exit_code == 0
    expect read_file_bytes("a.png") is some(png) and png[1..4] == "PNG"

    expect_refusal("encode thin.obj -t 0.1 -o b -p b", "an output would overwrite b")
    expect read_file_bytes("b") == read_file_bytes("a")
  })
}

const keep_mesh = "v 0 0 50\nv 10.37 0 51. # a whole number\nv 0 10.41 52.6#top\n"
  + "v 10.2 10.9 54.3 0.5 0.5 1.#QNAN0\nvn 0 0 1.#QNAN0\nf 1 2 3\nf 2 4 3\n"

test "a precise panel file outlasts a command that names it as both outputs" {
  decoded = "v 0 0 50\nv 10.369766 -0.000026 50.999731\nv -0.000538 10.410214 52.600243\n"
    + "v 10.199039 10.900479 54.299775\nf 1 2 3\nf 2 4 3\n"
  on_machine(() => {
    write_file("keep.obj", keep_mesh)
    encoded = run_command("encode keep.obj -t 0.01 -o keep.sbp")
    expect encoded.exit_code == 0 and encoded.stderr.starts_with("4 vertices, 2 triangles")
    expect_refusal(
      "encode keep.obj -t 1 -o keep.sbp -p ./keep.sbp",
      "an output would overwrite keep.sbp",
    )
    expect run_command("decode keep.sbp -o back.obj") == CommandResult {}
    expect read_file("back.obj") == decoded
  })
}

test "whichever two of a command's files are one, by any names, it's refused and nothing changes" {
  first = each("keep", "soft", "hard")
  second = each("keep", "./keep", "/here/keep", "folder/../keep", "soft", "hard", "top/keep")
  command = each(
    "encode {first} -t 1 -o {second}",
    "encode {first} -t 1 -o other -p {second}",
    "encode {first} -t 1 -o {second} -p other",
    "encode in.obj -t 1 -o {first} -p {second}",
    "decode {first} -o {second}",
  )

  on_machine(() => {
    for name in ["in.obj", "keep", "other", "folder/other"] { write_file(name, thin_mesh) }
    file_details.make_symlink("keep", "soft")
    file_details.make_symlink(".", "top")
    file_details.make_hard_link("keep", "hard")

    before = main_host().edit_disk(disk => copy disk.files)
    expect_refusal(command, "an output would overwrite {first}")
    expect main_host().edit_disk(disk => copy disk.files) == before
  })
}

test "if the picture's path can't be written, the new panel file is left" {
  picture = each("folder", "missing/a.png", "in.obj/a.png", "circle", "locked.png", "a".repeat(300))
  on_machine(() => {
    for name in ["in.obj", "out.sbp", "folder/other"] { write_file(name, thin_mesh) }
    file_details.make_symlink("circle", "circle")
    main_host().edit_disk(disk => disk.denied.push("locked.png"))

    failed = run_command("encode in.obj -t 0.1 -o out.sbp -p {picture}")
    expect failed.exit_code == 1 and failed.stderr.starts_with("panel: \"{picture[..6]}")
    expect run_command("encode in.obj -t 0.1 -o alone.sbp").exit_code == 0
    expect read_file_bytes("out.sbp") == read_file_bytes("alone.sbp")
  })
}

test "whatever fails, the output is the old file or the new one" {
  with_fender(() => {
    write_file("one.obj", "v 0 0 0\nv 1 0 0\nv 0 1 0\nf 1 2 3\n")
    write_file("one.sbp", "old")
    check_all_or_nothing("encode one.obj -t 0.1 -o one.sbp")
  })
}
