// These tests run the real main on a simulated machine.
import server/scenarios {
  CommandResult, check_all_or_nothing, read_file, read_file_bytes, run_command, write_file,
}
import ./mesh

// Runs a test's commands on a machine that has a small fender in fender.obj.
fn with_fender(scene: fn()) {
  scenarios.run(main, autostart: false, () => {
    expect run_command("sample --rows 10 -o fender.obj") == CommandResult {}
    scene()
  })
}

test "the sample is a mesh with a crease along it" with scenarios {
  with_fender(() => {
    fender = read_mesh("fender.obj")
    expect (fender.positions.size, fender.triangles.size, fender.creases.size) == (231, 400, 20)
  })
}

fn read_mesh(name: Str) -> mesh.Mesh { obj.parse(read_file(name) else panic("it wasn't written")) }

test "a mesh is encoded to a small file, and decoded again" with scenarios {
  with_fender(() => {
    encoded = run_command("encode fender.obj -t 0.5 -o fender.sbp")
    expect encoded.exit_code == 0 and encoded.stdout == ""
    expect encoded.stderr.starts_with("231 vertices, 400 triangles, 20 crease edges\n")
    expect read_file_bytes("fender.sbp") is some(bytes) and bytes.size < 1000
    expect run_command("decode fender.sbp -o back.obj") == CommandResult {}

    (original, back) = (read_mesh("fender.obj"), read_mesh("back.obj"))
    expect back.triangles == original.triangles and back.creases == original.creases
    for at, position in original.positions {
      expect (back.positions[at] - position).length() <= 0.5
    }
  })
}

test "every digit survives, at the ends of the tolerance's range" with scenarios {
  (tolerance, exponent) = each((1e-30, "e-30"), (1.0, ""), (1e30, "e30"))
  scenarios.run(main, autostart: false, () => {
    far = "999999998.76543{exponent}"
    write_file("far.obj", "v {far} -{far} 0.00012{exponent}\nv 0 0 0\nv 0 {far} 0\nf 3 1 2\n")
    expect run_command("encode far.obj -t {tolerance} -o far.sbp").exit_code == 0
    expect run_command("decode far.sbp -o back.obj") == CommandResult {}

    // The first vertex is an anchor.
    (original, back) = (read_mesh("far.obj"), read_mesh("back.obj"))
    expect back.triangles == [[2, 0, 1]]
    for at, limit in [tolerance / 10_000.0, tolerance, tolerance] {
      expect (back.positions[at] - original.positions[at]).length() <= limit
    }
  })
}

fn expect_refusal(arguments: Str, message: Str) {
  expect run_command(arguments) == CommandResult { exit_code: 1, stderr: "panel: {message}\n" }
}

test "bad input is refused, and nothing is written" with scenarios {
  with_fender(() => {
    write_file("bad.obj", "v 0 0 0\nv 1 2\n")
    write_file("cut.sbp", "SBP1")
    expect_refusal("encode none.obj -t 1 -o out", "\"none.obj\": no such file or folder")
    expect_refusal("encode bad.obj -t 1 -o out", "line 2: a vertex needs three finite numbers")
    expect_refusal("encode cut.sbp -t 1 -o out", "the input has no OBJ triangles")
    expect_refusal(
      "encode fender.obj -t 1e-12 -o out",
      "vertex 1 has a coordinate over a billion times the tolerance",
    )
    expect_refusal("decode fender.obj -o out", "the input isn't a panel file")
    expect_refusal("decode cut.sbp -o out", "the panel file is damaged")
    for option in ["", "-t 0", "-t -1", "-t nan", "-t 1e31"] {
      expect run_command("encode fender.obj -o out {option}").exit_code == 2
    }

    expect read_file_bytes("out") is none
  })
}

test "a face or a crease that ran onto another line is refused, but odd normals aren't"
    with scenarios {
  scenarios.run(main, autostart: false, () => {
    corners = "v 0 0 0\nv 10 0 0\nv 10 10 0\nv 0 10 0\n"
    write_file("normal.obj", corners + "f 1 2 3\nvn 0 0 1f 1 3 4\n")
    write_file("group.obj", corners + "f 1 2 3\nf 1 3 4\ns 1l 1 3\n")
    expect_refusal("encode normal.obj -t 0.1 -o out", "line 6: two lines seem to have run together")
    expect_refusal("encode group.obj -t 0.1 -o out", "line 7: two lines seem to have run together")

    odd = "s off # flat part\nvt 0 0 0\nvn nan -nan(ind) nan\nvn 0 0 1 # up\n"
    write_file("nan.obj", corners + odd + "f 1 2 3\nf 1 3 4\n")
    encoded = run_command("encode nan.obj -t 0.1 -o out")
    expect encoded.exit_code == 0 and encoded.stderr.contains("2 triangles")
  })
}

test "an input is never overwritten" with scenarios {
  with_fender(() => {
    expect_refusal("encode fender.obj -t 1 -o ./fender.obj", "an output would overwrite fender.obj")
    expect_refusal("decode fender.obj -o fender.obj", "an output would overwrite fender.obj")
    expect_refusal(
      "encode fender.obj -t 1 -o a -p fender.obj",
      "an output would overwrite fender.obj",
    )
    expect read_mesh("fender.obj").triangles.size == 400
  })
}

test "a picture is written if it's asked for, but not over the panel file" with scenarios {
  with_fender(() => {
    write_file("thin.obj", "v 0 0 0\nv 90 0 0\nv 0 1 0\nf 1 2 3\n")
    expect run_command("encode thin.obj -t 0.1 -o a -p a.png").exit_code == 0
    expect read_file_bytes("a.png") is some(png) and png[1..4] == "PNG"

    expect_refusal("encode thin.obj -t 0.1 -o b -p b", "an output would overwrite b")
    expect read_file_bytes("b") == read_file_bytes("a")
  })
}

test "whatever fails, the output is the old file or the new one" with scenarios {
  with_fender(() => {
    write_file("one.obj", "v 0 0 0\nv 1 0 0\nv 0 1 0\nf 1 2 3\n")
    write_file("one.sbp", "old")
    check_all_or_nothing("encode one.obj -t 0.1 -o one.sbp")
  })
}
