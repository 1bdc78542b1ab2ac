// The tilts in the report, and `--max-tilt`.
import server/scenarios { CommandResult, read_file, read_file_bytes, run_command, write_file }
import ../fixtures { thin_mesh }
import ../main { on_machine, read_mesh, report_after_means, with_fender }
import ../tilt

with scenarios

// A panel that turns through a fillet of three narrow strips.
const fillet_vertices = "v 0 0 0\nv 27 0 1.3\nv 60 0 0.4\n"
  + "v 0 30 1\nv 27 30 2.3\nv 60 30 1.4\n"
  + "v 0 30.4 0.9\nv 27 30.4 2.2\nv 60 30.4 1.3\n"
  + "v 0 30.7 0.6\nv 27 30.7 1.9\nv 60 30.7 1\n"
  + "v 0 30.8 0.2\nv 27 30.8 1.5\nv 60 30.8 0.6\n"
  + "v 0 31 -8\nv 27 31 -6.7\nv 60 31 -7.6\n"

const fillet_faces = "f 1 2 5\nf 1 5 4\nf 2 3 6\nf 2 6 5\n"
  + "f 4 5 8\nf 4 8 7\nf 5 6 9\nf 5 9 8\n"
  + "f 7 8 11\nf 7 11 10\nf 8 9 12\nf 8 12 11\n"
  + "f 10 11 14\nf 10 14 13\nf 11 12 15\nf 11 15 14\n"
  + "f 13 14 17\nf 13 17 16\nf 14 15 18\nf 14 18 17\n"

// Plain rounding collapses the second triangle, which has a 401st of the area.
test "the mean tilt is weighted by area" {
  on_machine(() => {
    write_file(
      "speck.obj",
      "v 0 0 0\nv 10 0 0\nv 0 10 0\nv -0.5 0 0\nv 0 -0.5 0\nf 1 2 3\nf 1 4 5\n",
    )
    encoded = run_command("encode speck.obj -t 1 -o speck.sbp")
    expect encoded.exit_code == 0 and encoded.stdout == ""
    expect encoded.stderr.lines()[2]
      == "plain rounding: greatest error 0.5, mean tilt 0.2244 degrees"
  })
}

test "the report names the worst tilts, and with no limit the fillet decodes as it always did" {
  decoded = "v 0 0 0\nv 27.00727 0.00964 1.31267\n"
    + "v 60.01891 0.01436 0.4152\nv -0.05468 29.9696 0.94996\n"
    + "v 26.97844 29.99117 2.29223\nv 60.00793 30.00513 1.40743\n"
    + "v -0.09161 30.36012 0.82179\nv 26.94394 30.37025 2.17143\n"
    + "v 59.98186 30.37421 1.293\nv -0.1196 30.62591 0.48418\n"
    + "v 26.91339 30.64519 1.82261\nv 59.95192 30.6454 0.95039\n"
    + "v -0.13879 30.66029 0.06987\nv 26.8881 30.68085 1.36341\n"
    + "v 59.92324 30.70707 0.49165\nv -0.1459 30.82984 -8.14343\n"
    + "v 26.87174 30.83887 -6.84847\nv 59.89431 30.86349 -7.72932\n"
  on_machine(() => {
    expect report_after_means(fillet_vertices + fillet_faces, "-t 0.5") == [
      "worst tilt: plain rounding 90 degrees at triangle 11, "
        + "smooth coder 9.604 degrees at triangle 16",
    ]
    expect run_command("decode out.sbp -o back.obj") == CommandResult {}
    expect read_file("back.obj") == decoded + fillet_faces
  })
}

test "the report counts the triangles that are too thin, and has no worst tilt if all are" {
  on_machine(() => {
    expect report_after_means(thin_mesh, "-t 0.1")[1..]
      == ["too thin: 1 triangle, starting at triangle 3"]
    expect report_after_means(thin_mesh, "-t 8000")
      == ["too thin: 4 triangles, starting at triangle 1"]
  })
}

test "a hem that leans 8 degrees comes back within the limit, like every other triangle" {
  on_machine(() => {
    hem = fillet_vertices + fillet_faces + "l 4 5\nl 5 6\nl 7 8\nl 8 9\n"
    lines = report_after_means(hem, "-t 0.5 --max-tilt 0.5")
    expect lines.size == 1
    expect lines[0].starts_with(
      "worst tilt: plain rounding 90 degrees at triangle 11, smooth coder 0"
    )
    expect run_command("decode out.sbp -o back.obj") == CommandResult {}

    (original, back) = (read_mesh("in.obj"), read_mesh("back.obj"))
    for triangle in original.triangles { expect tilt.of_triangle(original, back, triangle) <= 0.5 }
  })
}

test "the limit decides which triangles are too thin" {
  on_machine(() => {
    expect report_after_means(thin_mesh, "-t 0.1 --max-tilt 1") == [
      "worst tilt: plain rounding 0 degrees at triangle 2, smooth coder 0 degrees at triangle 2",
      "too thin: 2 triangles, starting at triangle 1",
    ]
    expect report_after_means(thin_mesh, "-t 0.1 --max-tilt 1.5") == [
      "worst tilt: plain rounding 90 degrees at triangle 1, smooth coder 0 degrees at triangle 1",
      "too thin: 1 triangle, starting at triangle 3",
    ]
  })
}

test "a limit is from 0.01 to 45 degrees" {
  with_fender(() => {
    for limit in ["0.005", "0", "-1", "45.001", "nan", "inf", "steep", ""] {
      refused = run_command("encode fender.obj -t 1 -o out --max-tilt {limit}")
      expect refused.exit_code == 2 and refused.stderr.contains("tilt")
    }

    expect read_file_bytes("out") is none
    for limit in ["0.01", "45"] {
      expect run_command("encode fender.obj -t 1 -o out --max-tilt {limit}").exit_code == 0
    }
  })
}
