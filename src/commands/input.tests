// Which input the commands accept, which they refuse, and when they warn.
import server/scenarios { CommandResult, read_file, read_file_bytes, run_command, write_file }
import ../main { expect_refusal, on_machine, report_after_means, with_fender }

with scenarios

test "of all that another program exports, just the positions, triangles and creases come back" {
  exported = "\u{feff}# exported\r\nmtllib door.mtl\r\n"
    + "v 0 0 0.25\r\nv\t1.25e1 0 -1 1\r\nv 12.5 +8.125 2 0.5 0.5 0.5\r\nv -0.5 8 0.75\r\n"
    + "vt 0 1\r\nvn 0 \\\r\n0 1\r\ng outer \\\r\n2 skin\r\n"
    + "f 1/1/1 2/1/1 3/1/1\r\nf -2//1 -1//1 -4//1\r\nl 4 3 2 1 4\r\n"
  decoded = "v 0 0 0.25\nv 12.5 0 -1\nv 12.5 8.125 2\nv -0.5 8 0.75\n"
    + "f 1 2 3\nf 3 4 1\nl 3 4\nl 2 3\nl 1 2\nl 1 4\n"
  on_machine(() => {
    write_file("export.obj", exported)
    encoded = run_command("encode export.obj -t 0.5 --max-tilt 45 -o export.sbp")
    expect encoded.exit_code == 0 and encoded.stdout == ""
    expect encoded.stderr.starts_with("4 vertices, 2 triangles, 4 crease edges\n")
    expect run_command("decode export.sbp -o back.obj") == CommandResult {}
    expect read_file("back.obj") == decoded
  })
}

test "bad input is refused, and nothing is written" {
  with_fender(() => {
    write_file("bad.obj", "v 0 0 0\nv 1 2\n")
    write_file("cut.sbp", "SBP1")
    write_file("bad.sbp", "SBP1 and then some text that was never a panel\n")
    expect_refusal("encode none.obj -t 1 -o out", "\"none.obj\": no such file or folder")
    expect_refusal("encode bad.obj -t 1 -o out", "line 2: a vertex needs three finite numbers")
    expect_refusal("encode cut.sbp -t 1 -o out", "the input has no OBJ triangles")
    expect_refusal(
      "encode fender.obj -t 1e-12 -o out",
      "vertex 1 has a coordinate over a billion times the tolerance",
    )
    expect_refusal("decode fender.obj -o out", "the input isn't a panel file")
    expect_refusal("decode cut.sbp -o out", "the panel file is damaged")
    expect_refusal("decode bad.sbp --normals -o out", "the panel file is damaged")
    for option in ["", "-t 0", "-t -1", "-t nan", "-t 1e31"] {
      expect run_command("encode fender.obj -o out {option}").exit_code == 2
    }

    expect read_file_bytes("out") is none
  })
}

test "a vertex that's out of reach is named as the input numbers it" {
  on_machine(() => {
    write_file("far.obj", "v 0 0 0\nv 0 0 0\nv 10 0 0\nv 0 1000001 0\nf 2 3 4\n")
    expect_refusal(
      "encode far.obj -t 0.001 -o out",
      "vertex 4 has a coordinate over a billion times the tolerance",
    )
  })
}

test "a quad is refused, and so is a face that ran onto a wrapped normal" {
  on_machine(() => {
    corners = "v 0 0 0\nv 10 0 0\nv 10 10 0\nv 0 10 0\n"
    write_file("quad.obj", corners + "f 1 2 3 4\n")
    write_file("wrapped.obj", corners + "f 1 2 3\nvn 0 \\\n0 1f 1 3 4\n")
    expect_refusal(
      "encode quad.obj -t 0.1 -o out",
      "line 5: a face needs exactly three corners, so triangulate the mesh first",
    )
    expect_refusal(
      "encode wrapped.obj -t 0.1 -o out",
      "line 7: two lines seem to have run together",
    )
  })
}

test "a face or a crease that ran onto another line is refused, but odd normals aren't" {
  on_machine(() => {
    corners = "v 0 0 0\nv 10 0 0\nv 10 10 0\nv 0 10 0\n"
    write_file("normal.obj", corners + "f 1 2 3\nvn 0 0 1f 1 3 4\n")
    write_file("group.obj", corners + "f 1 2 3\nf 1 3 4\ns 1l 1 3\n")
    expect_refusal("encode normal.obj -t 0.1 -o out", "line 6: two lines seem to have run together")
    expect_refusal("encode group.obj -t 0.1 -o out", "line 7: two lines seem to have run together")

    odd = "s off # flat part\nvt 0 0 0\nvn nan -nan(ind) nan\nvn 0 0 1 # up\n"
    write_file("nan.obj", corners + odd + "f 1 2 3\nf 1 3 4\n")
    encoded = run_command("encode nan.obj -t 0.1 -o out")
    expect encoded.exit_code == 0 and encoded.stderr.contains("2 triangles")
  })
}

test "a height that Windows printed as missing is refused, as nan is" {
  height = each("nan", "1.#QNAN0", "1.#INF00", "-1.#IND00")
  on_machine(() => {
    write_file("scan.obj", "v 0 0 50\nv 10 0 50\nv 0 10 {height}\nf 1 2 3\n")
    expect_refusal("encode scan.obj -t 0.1 -o out", "line 3: a vertex needs three finite numbers")
    expect read_file_bytes("out") is none
  })
}

const cut_warning = "warning: no final line break, so the input may be cut short"

// Its last face lost the second digit of `f 7 12 11`.
const cut_mesh = "v 0 0 0\nv 10 0 0\nv 20 0 0\nv 30 0 0\nv 0 10 0\nv 10 10 1\nv 20 10 2\n"
  + "v 30 10 3\nv 0 20 0\nv 10 20 2\nv 20 20 4\nv 30 20 6\n"
  + "f 1 2 6\nf 1 6 5\nf 2 3 7\nf 2 7 6\nf 3 4 8\nf 3 8 7\nf 5 6 10\nf 5 10 9\n"
  + "f 6 7 11\nf 6 11 10\nf 7 8 12\nf 7 12 1"

test "a file with no final line break is encoded as if it had one, with a warning" {
  on_machine(() => {
    write_file("cut.obj", cut_mesh)
    write_file("ended.obj", cut_mesh + "\n")
    cut = run_command("encode cut.obj -t 0.1 -o cut.sbp")
    ended = run_command("encode ended.obj -t 0.1 -o ended.sbp")
    expect cut.exit_code == 0 and cut.stdout == ""
    expect read_file_bytes("cut.sbp") == read_file_bytes("ended.sbp")
    expect cut.stderr.lines()[2..] == "{ended.stderr}{cut_warning}\n".lines()[2..]
  })
}

test "wherever a file is cut, it's refused, or warned of, or has lost only whole lines" {
  last_lines = "f 7 12 11\nl 6 11 10\nf 1/1 1/1 -12/1 # thin\nv 1.25 2.5 3.75e1\n"
  ending = last_lines.replace("\n", each("\n", "\r\n"))
  on_machine(() => {
    for kept in 0..=ending.size {
      write_file("cut.obj", "{cut_mesh}\n{ending[..kept]}")
      encoded = run_command("encode cut.obj -t 0.1 -o cut.sbp")
      if kept == 0 or ending[kept - 1] == '\n' {
        expect encoded.exit_code == 0 and not encoded.stderr.contains("warning")
      } else if encoded.exit_code == 0 {
        expect encoded.stderr.ends_with("\n{cut_warning}\n")
      } else {
        expect encoded.exit_code == 1 and encoded.stderr.starts_with("panel: line ")
      }
    }
  })
}

test "the warning comes after every other line of the report" {
  on_machine(() => {
    expect report_after_means("v 0 0 0\nv 9 0 0\nf 1 2 2", "-t 0.1 -p a.png") == [
      "too thin: 1 triangle, starting at triangle 1",
      "picture: from +z, then from -z",
      cut_warning,
    ]
  })
}
