// These tests run the real main on a simulated machine.
import file_details
import server/scenarios {
  CommandResult, check_all_or_nothing, main_host, read_file, read_file_bytes, run_command,
  write_file,
}
import vectors { vec3 }
import ./fixtures { leaning_doors, loosened, shut_door, slowly_welded, upright_doors }
import ./mesh

// Runs a test's commands on a machine that has a small fender in fender.obj.
fn with_fender(scene: fn()) {
  scenarios.run(main, autostart: false, () => {
    expect run_command("sample --rows 10 -o fender.obj") == CommandResult {}
    scene()
  })
}

test "the sample is a mesh with a crease along it" with scenarios {
  with_fender(() => {
    fender = read_mesh("fender.obj")
    expect (fender.positions.size, fender.triangles.size, fender.creases.size) == (231, 400, 20)
  })
}

fn read_mesh(name: Str) -> mesh.Mesh { obj.parse(read_file(name) else panic("it wasn't written")) }

test "a mesh is encoded to a small file, and decoded again" with scenarios {
  with_fender(() => {
    encoded = run_command("encode fender.obj -t 0.5 -o fender.sbp")
    expect encoded.exit_code == 0 and encoded.stdout == ""
    expect encoded.stderr.starts_with("231 vertices, 400 triangles, 20 crease edges\n")
    expect read_file_bytes("fender.sbp") is some(bytes) and bytes.size < 1000
    expect run_command("decode fender.sbp -o back.obj") == CommandResult {}

    (original, back) = (read_mesh("fender.obj"), read_mesh("back.obj"))
    expect back.triangles == original.triangles and back.creases == original.creases
    for at, position in original.positions {
      expect (back.positions[at] - position).length() <= 0.5
    }
  })
}

test "every digit survives, at the ends of the tolerance's range" with scenarios {
  (tolerance, exponent) = each((1e-30, "e-30"), (1.0, ""), (1e30, "e30"))
  scenarios.run(main, autostart: false, () => {
    far = "999999998.76543{exponent}"
    write_file("far.obj", "v {far} -{far} 0.00012{exponent}\nv 0 0 0\nv 0 {far} 0\nf 3 1 2\n")
    expect run_command("encode far.obj -t {tolerance} -o far.sbp").exit_code == 0
    expect run_command("decode far.sbp -o back.obj") == CommandResult {}

    // The first vertex is an anchor.
    (original, back) = (read_mesh("far.obj"), read_mesh("back.obj"))
    expect back.triangles == [[2, 0, 1]]
    for at, limit in [tolerance / 10_000.0, tolerance, tolerance] {
      expect (back.positions[at] - original.positions[at]).length() <= limit
    }
  })
}

// Two patches of nine vertices each. Vertices 10, 13 and 16 are copies of 3, 6 and 9.
const seam_vertices = "v 0 0 8\nv 10 0 15\nv 20 0 16\n"
  + "v 0 10 13\nv 10 10 19\nv 20 10 20\n"
  + "v 0 20 6\nv 10 20 13\nv 20 20 14\n"
  + "v 20 0 16\nv 30 0 12\nv 40 0 2\n"
  + "v 20 10 20\nv 30 10 16\nv 40 10 6\n"
  + "v 20 20 14\nv 30 20 9\nv 40 20 0\n"

const seam_faces = "f 1 2 5\nf 1 5 4\nf 2 3 6\nf 2 6 5\n"
  + "f 4 5 8\nf 4 8 7\nf 5 6 9\nf 5 9 8\n"
  + "f 10 11 14\nf 10 14 13\nf 11 12 15\nf 11 15 14\n"
  + "f 13 14 17\nf 13 17 16\nf 14 15 18\nf 14 18 17\n"

fn expect_seam_to_decode(input: Str, decoded: Str) {
  scenarios.run(main, autostart: false, () => {
    write_file("seam.obj", input)
    encoded = run_command("encode seam.obj -t 0.5 -o seam.sbp")
    expect encoded.exit_code == 0 and encoded.stderr.starts_with("18 vertices, 16 triangles")
    expect run_command("decode seam.sbp -o back.obj") == CommandResult {}
    expect read_file("back.obj") == decoded
  })
}

test "a seam stays shut, and is smoothed across" with scenarios {
  decoded = "v 0 0 8\nv 10.01049 0.01625 14.99159\nv 20.0152 0.02672 15.96552\n"
    + "v 0.01035 10.00459 13.00518\nv 10.0086 10.0086 18.97974\nv 20.01239 10.01815 19.96748\n"
    + "v 0.01246 20.00094 5.99145\nv 10.00881 20.00305 12.98469\nv 20.00958 20.00958 13.95967\n"
    + "v 20.0152 0.02672 15.96552\nv 30.01598 0.03326 11.96182\nv 40.01233 0.03537 1.95011\n"
    + "v 20.01239 10.01815 19.96748\nv 30.01618 10.0277 15.95543\nv 40.01444 10.03172 5.94535\n"
    + "v 20.00958 20.00958 13.95967\nv 30.0143 20.02006 8.98307\nv 40.02478 20.0363 -0.02663\n"
  expect_seam_to_decode(seam_vertices + seam_faces, decoded + seam_faces)
}

test "a crease on one side of a seam is a crease for both" with scenarios {
  vertices = seam_vertices.replace("14\nv 20 0 16", "14\nv 2e1 -0.0 16")
  rest = seam_faces + "l 10 13\nl 13 16\n"
  decoded = "v -0.01182 -0.02334 8.05106\nv 9.99778 -0.00798 15.03759\nv 20 0 16\n"
    + "v -0.00095 9.98177 13.05978\nv 9.99716 9.98564 19.03436\nv 20 9.99424 20.01408\n"
    + "v 0.00139 19.97835 6.0477\nv 9.99796 19.98068 13.04394\nv 20 19.98848 14.03392\n"
    + "v 20 0 16\nv 30.00204 0.0078 11.99918\nv 39.99861 0.01013 1.98763\n"
    + "v 20 9.99424 20.01408\nv 30.00284 10.00284 15.99656\nv 40.00095 10.00671 5.98439\n"
    + "v 20 19.98848 14.03392\nv 30.00222 19.99646 9.03361\nv 40.01182 20.01182 0.01627\n"
  expect_seam_to_decode(vertices + rest, decoded + rest)
}

test "the counts go by the input, and the anchors, errors and picture by the welded mesh"
    with scenarios {
  scenarios.run(main, autostart: false, () => {
    hood =
      sample.sheet(4, 4, (x, y) => vec3(9.0 * x, y, -(x - 0.5).powi(2) - 0.3 * (y - 0.5).abs()))
    loose = loosened(mesh.Mesh { ..hood, creases: sample.row_edges(4, 2) })
    write_file("loose.obj", obj.write(loose))
    write_file("welded.obj", obj.write(slowly_welded(loose)))
    own_run = run_command("encode loose.obj -t 0.01 -o loose.sbp -p loose.png")
    welded_run = run_command("encode welded.obj -t 0.01 -o welded.sbp -p welded.png")
    (own, welded) = (own_run.stderr.lines(), welded_run.stderr.lines())

    panel = read_file_bytes("loose.sbp") else panic("it wasn't written")
    expect own[0] == "96 vertices, 32 triangles, 4 crease edges"
    expect own[1].contains("({(8.0 * F64(panel.size) / 96.0).to_fixed(2)} bits per vertex)")
    expect own[1].cut(')').1 == welded[1].cut(')').1 and own[2..] == welded[2..]
    expect read_file_bytes("loose.png") is some(png) and read_file_bytes("welded.png") == png
  })
}

test "a crease has to be an edge as the input numbers it" with scenarios {
  scenarios.run(main, autostart: false, () => {
    write_file("seam.obj", seam_vertices + seam_faces + "l 3 13\n")
    expect_refusal(
      "encode seam.obj -t 1 -o out",
      "line 35: a crease has to follow the edges of triangles",
    )
  })
}

test "vertices that are merely close stay separate" with scenarios {
  scenarios.run(main, autostart: false, () => {
    vertices = "v 0 0 0\nv 10 0 0\nv 10 10 0\nv 0 0 1e-9\nv 10 10 1e-9\nv 0 10 0\n"
    write_file("near.obj", vertices + "f 1 2 3\nf 4 5 6\n")
    encoded = run_command("encode near.obj -t 0.1 -o near.sbp")
    expect encoded.exit_code == 0 and encoded.stderr.contains("2 anchors")
  })
}

// A panel that turns through a fillet of three narrow strips.
const fillet_vertices = "v 0 0 0\nv 27 0 1.3\nv 60 0 0.4\n"
  + "v 0 30 1\nv 27 30 2.3\nv 60 30 1.4\n"
  + "v 0 30.4 0.9\nv 27 30.4 2.2\nv 60 30.4 1.3\n"
  + "v 0 30.7 0.6\nv 27 30.7 1.9\nv 60 30.7 1\n"
  + "v 0 30.8 0.2\nv 27 30.8 1.5\nv 60 30.8 0.6\n"
  + "v 0 31 -8\nv 27 31 -6.7\nv 60 31 -7.6\n"

const fillet_faces = "f 1 2 5\nf 1 5 4\nf 2 3 6\nf 2 6 5\n"
  + "f 4 5 8\nf 4 8 7\nf 5 6 9\nf 5 9 8\n"
  + "f 7 8 11\nf 7 11 10\nf 8 9 12\nf 8 12 11\n"
  + "f 10 11 14\nf 10 14 13\nf 11 12 15\nf 11 15 14\n"
  + "f 13 14 17\nf 13 17 16\nf 14 15 18\nf 14 18 17\n"

// Triangle 1 is 0.004 high, and triangle 3 has no area.
const thin_mesh =
  "v 0 0 0\nv 10 0 0\nv 10 10 0\nv 5 -0.004 0\nv 20 0 0\n" + "f 1 4 2\nf 1 2 3\nf 1 2 5\nf 2 5 3\n"

// Encodes a mesh to out.sbp, and returns the lines that follow the report's first four.
fn tilt_lines(input: Str, options: Str) -> List<Text> {
  write_file("in.obj", input)
  encoded = run_command("encode in.obj {options} -o out.sbp")
  expect encoded.exit_code == 0 and encoded.stdout == ""
  encoded.stderr.lines()[4..].map(line => "{line}")
}

test "the report names the worst tilts, and with no limit the fillet decodes as it always did"
    with scenarios {
  decoded = "v 0 0 0\nv 27.00727 0.00964 1.31267\n"
    + "v 60.01891 0.01436 0.4152\nv -0.05468 29.9696 0.94996\n"
    + "v 26.97844 29.99117 2.29223\nv 60.00793 30.00513 1.40743\n"
    + "v -0.09161 30.36012 0.82179\nv 26.94394 30.37025 2.17143\n"
    + "v 59.98186 30.37421 1.293\nv -0.1196 30.62591 0.48418\n"
    + "v 26.91339 30.64519 1.82261\nv 59.95192 30.6454 0.95039\n"
    + "v -0.13879 30.66029 0.06987\nv 26.8881 30.68085 1.36341\n"
    + "v 59.92324 30.70707 0.49165\nv -0.1459 30.82984 -8.14343\n"
    + "v 26.87174 30.83887 -6.84847\nv 59.89431 30.86349 -7.72932\n"
  scenarios.run(main, autostart: false, () => {
    expect tilt_lines(fillet_vertices + fillet_faces, "-t 0.5") == [
      "worst tilt: plain rounding 90 degrees at triangle 11, "
        + "smooth coder 9.604 degrees at triangle 16",
    ]
    expect run_command("decode out.sbp -o back.obj") == CommandResult {}
    expect read_file("back.obj") == decoded + fillet_faces
  })
}

test "the report counts the triangles that are too thin, and has no worst tilt if all are"
    with scenarios {
  scenarios.run(main, autostart: false, () => {
    expect tilt_lines(thin_mesh, "-t 0.1")[1..] == ["too thin: 1 triangle, starting at triangle 3"]
    expect tilt_lines(thin_mesh, "-t 8000") == ["too thin: 4 triangles, starting at triangle 1"]
  })
}

test "a hem that leans 8 degrees comes back within the limit, like every other triangle"
    with scenarios {
  scenarios.run(main, autostart: false, () => {
    hem = fillet_vertices + fillet_faces + "l 4 5\nl 5 6\nl 7 8\nl 8 9\n"
    lines = tilt_lines(hem, "-t 0.5 --max-tilt 0.5")
    expect lines.size == 1
    expect lines[0].starts_with(
      "worst tilt: plain rounding 90 degrees at triangle 11, smooth coder 0"
    )
    expect run_command("decode out.sbp -o back.obj") == CommandResult {}

    (original, back) = (read_mesh("in.obj"), read_mesh("back.obj"))
    for triangle in original.triangles { expect tilt.of_triangle(original, back, triangle) <= 0.5 }
  })
}

test "the limit decides which triangles are too thin" with scenarios {
  scenarios.run(main, autostart: false, () => {
    expect tilt_lines(thin_mesh, "-t 0.1 --max-tilt 1") == [
      "worst tilt: plain rounding 0 degrees at triangle 2, smooth coder 0 degrees at triangle 2",
      "too thin: 2 triangles, starting at triangle 1",
    ]
    expect tilt_lines(thin_mesh, "-t 0.1 --max-tilt 1.5") == [
      "worst tilt: plain rounding 90 degrees at triangle 1, smooth coder 0 degrees at triangle 1",
      "too thin: 1 triangle, starting at triangle 3",
    ]
  })
}

test "a limit is from 0.01 to 45 degrees" with scenarios {
  with_fender(() => {
    for limit in ["0.005", "0", "-1", "45.001", "nan", "inf", "steep", ""] {
      refused = run_command("encode fender.obj -t 1 -o out --max-tilt {limit}")
      expect refused.exit_code == 2 and refused.stderr.contains("tilt")
    }

    expect read_file_bytes("out") is none
    for limit in ["0.01", "45"] {
      expect run_command("encode fender.obj -t 1 -o out --max-tilt {limit}").exit_code == 0
    }
  })
}

// Also expects that all but the normals is the same without the option, and that `encode` reads the
// two outputs alike.
fn expect_normals(input: Str, counts: Str, decoded: Str) {
  scenarios.run(main, autostart: false, () => {
    write_file("in.obj", input)
    expect run_command("encode in.obj -t 0.1 -o in.sbp").stderr.starts_with(counts)
    expect run_command("decode in.sbp --normals -o shaded.obj") == CommandResult {}
    expect read_file("shaded.obj") == decoded

    expect run_command("decode in.sbp -o plain.obj") == CommandResult {}
    expect read_file("plain.obj") == without_normals(decoded)
    expect run_command("encode shaded.obj -t 0.1 -o shaded.sbp").exit_code == 0
    expect run_command("encode plain.obj -t 0.1 -o plain.sbp").exit_code == 0
    expect read_file_bytes("shaded.sbp") == read_file_bytes("plain.sbp")
  })
}

fn without_normals(text: Str) -> Text {
  kept = text.lines().filter(line => not line.starts_with("vn "))
  kept.map(line => line.words().map(word => word.cut('/').0).join(" ") + "\n").join("")
}

test "with --normals, each corner names a normal that's smoothed around its point" with scenarios {
  input = "v 0 0 0\nv 40 0 3\nv 50 0 0\nv 0 20 1\nv 40 20 4.5\nv 50 20 1\nv 9 9 9\n"
    + "f 1 2 5\nf 1 5 4\nf 2 3 6\nf 2 6 5\n"
    + "l 1 4\n"
  decoded = "v 0 0 0\nv 39.99081 -0.01084 3.01297\nv 49.98807 -0.01476 0.01807\n"
    + "v 0 19.99872 1.00352\nv 39.99563 19.99902 4.5044\nv 49.99108 19.99029 1.01677\n"
    + "v 9 9 9\n"
    + "vn -0.08102 -0.062025 0.994781\nvn 0.057566 -0.070152 0.995874\n"
    + "vn -0.033547 -0.063549 0.997415\nvn -0.087089 -0.049926 0.994949\n"
    + "vn 0.286626 -0.047811 0.956849\nvn 0.307862 -0.059153 0.94959\n"
    + "f 1//1 2//2 5//3\nf 1//1 5//3 4//4\nf 2//2 3//5 6//6\nf 2//2 6//6 5//3\n"
    + "l 1 4\n"
  expect_normals(input, "7 vertices, 4 triangles, 1 crease edge", decoded)
}

test "copies of a point share a normal, so a seam doesn't show" with scenarios {
  input = "v 0 0 0\nv 30 0 4\nv 30 20 4\nv 0 20 0\nv 30 0 4\nv 45 0 1\nv 45 20 1\nv 30 20 4\n"
    + "f 1 2 3\nf 1 3 4\nf 5 6 7\nf 5 7 8\n"
  decoded = "v 0 0 0\nv 29.99869 -0.00931 3.99508\nv 30.00241 20.00151 4.0002\n"
    + "v -0.00153 20.00524 0.00045\nv 29.99869 -0.00931 3.99508\n"
    + "v 44.99489 -0.01303 0.99885\nv 45.00201 19.9922 0.9984\n"
    + "v 30.00241 20.00151 4.0002\n"
    + "vn -0.132074 -0.000131 0.99124\nvn 0.033355 -0.000201 0.999444\n"
    + "vn -0.066417 -0.000164 0.997792\nvn -0.132139 -0.000032 0.991231\n"
    + "vn 0.195927 -0.000048 0.980619\nvn 0.196081 -0.000168 0.980588\n"
    + "f 1//1 2//2 3//3\nf 1//1 3//3 4//4\nf 5//2 6//5 7//6\nf 5//2 7//6 8//3\n"
  expect_normals(input, "8 vertices, 4 triangles, 0 crease edges", decoded)
}

test "triangles that are reversed, doubled, collapsed or only touching keep their own normals"
    with scenarios {
  input = "v 0 0 0\nv 12 0 0\nv 12 12 0\nv 0 12 6\nv 24 12 0\nv 24 24 9\nv 0 0 48\n"
    + "v 0 12 48\nv 0 0 60\n"
    + "f 1 2 3\nf 1 4 3\nf 3 5 6\nf 7 8 9\nf 9 8 7\nf 2 2 3\n"
  decoded = "v 0 0 0\nv 11.99888 -0.00272 -0.00224\nv 11.99776 11.99456 -0.00192\n"
    + "v -0.0024 11.99856 5.9984\nv 23.99776 11.99584 0.00235\n"
    + "v 23.99776 23.99712 8.99989\nv 0 0 48\nv 0 12.00128 48\nv 0 0 60.00128\n"
    + "vn 0.000187 -0.000027 1\nvn -0.408172 0.40815 -0.816584\n"
    + "vn -0.000221 -0.599854 0.800109\nvn 1 0 0\nvn -1 0 0\nvn 0 0 1\n"
    + "f 1//1 2//1 3//1\nf 1//2 4//2 3//2\nf 3//3 5//3 6//3\nf 7//4 8//4 9//4\n"
    + "f 9//5 8//5 7//5\nf 2//6 2//6 3//6\n"
  expect_normals(input, "9 vertices, 6 triangles, 0 crease edges", decoded)
}

fn expect_refusal(arguments: Str, message: Str) {
  expect run_command(arguments) == CommandResult { exit_code: 1, stderr: "panel: {message}\n" }
}

test "bad input is refused, and nothing is written" with scenarios {
  with_fender(() => {
    write_file("bad.obj", "v 0 0 0\nv 1 2\n")
    write_file("cut.sbp", "SBP1")
    write_file("bad.sbp", "SBP1 and then some text that was never a panel\n")
    expect_refusal("encode none.obj -t 1 -o out", "\"none.obj\": no such file or folder")
    expect_refusal("encode bad.obj -t 1 -o out", "line 2: a vertex needs three finite numbers")
    expect_refusal("encode cut.sbp -t 1 -o out", "the input has no OBJ triangles")
    expect_refusal(
      "encode fender.obj -t 1e-12 -o out",
      "vertex 1 has a coordinate over a billion times the tolerance",
    )
    expect_refusal("decode fender.obj -o out", "the input isn't a panel file")
    expect_refusal("decode cut.sbp -o out", "the panel file is damaged")
    expect_refusal("decode bad.sbp --normals -o out", "the panel file is damaged")
    for option in ["", "-t 0", "-t -1", "-t nan", "-t 1e31"] {
      expect run_command("encode fender.obj -o out {option}").exit_code == 2
    }

    expect read_file_bytes("out") is none
  })
}

test "a face or a crease that ran onto another line is refused, but odd normals aren't"
    with scenarios {
  scenarios.run(main, autostart: false, () => {
    corners = "v 0 0 0\nv 10 0 0\nv 10 10 0\nv 0 10 0\n"
    write_file("normal.obj", corners + "f 1 2 3\nvn 0 0 1f 1 3 4\n")
    write_file("group.obj", corners + "f 1 2 3\nf 1 3 4\ns 1l 1 3\n")
    expect_refusal("encode normal.obj -t 0.1 -o out", "line 6: two lines seem to have run together")
    expect_refusal("encode group.obj -t 0.1 -o out", "line 7: two lines seem to have run together")

    odd = "s off # flat part\nvt 0 0 0\nvn nan -nan(ind) nan\nvn 0 0 1 # up\n"
    write_file("nan.obj", corners + odd + "f 1 2 3\nf 1 3 4\n")
    encoded = run_command("encode nan.obj -t 0.1 -o out")
    expect encoded.exit_code == 0 and encoded.stderr.contains("2 triangles")
  })
}

test "a height that Windows printed as missing is refused, as nan is" with scenarios {
  height = each("nan", "1.#QNAN0", "1.#INF00", "-1.#IND00")
  scenarios.run(main, autostart: false, () => {
    write_file("scan.obj", "v 0 0 50\nv 10 0 50\nv 0 10 {height}\nf 1 2 3\n")
    expect_refusal("encode scan.obj -t 0.1 -o out", "line 3: a vertex needs three finite numbers")
    expect read_file_bytes("out") is none
  })
}

const cut_warning = "warning: no final line break, so the input may be cut short"

// Its last face lost the second digit of `f 7 12 11`.
const cut_mesh = "v 0 0 0\nv 10 0 0\nv 20 0 0\nv 30 0 0\nv 0 10 0\nv 10 10 1\nv 20 10 2\n"
  + "v 30 10 3\nv 0 20 0\nv 10 20 2\nv 20 20 4\nv 30 20 6\n"
  + "f 1 2 6\nf 1 6 5\nf 2 3 7\nf 2 7 6\nf 3 4 8\nf 3 8 7\nf 5 6 10\nf 5 10 9\n"
  + "f 6 7 11\nf 6 11 10\nf 7 8 12\nf 7 12 1"

test "a file with no final line break is encoded as if it had one, with a warning" with scenarios {
  scenarios.run(main, autostart: false, () => {
    write_file("cut.obj", cut_mesh)
    write_file("ended.obj", cut_mesh + "\n")
    cut = run_command("encode cut.obj -t 0.1 -o cut.sbp")
    ended = run_command("encode ended.obj -t 0.1 -o ended.sbp")
    expect cut.exit_code == 0 and cut.stdout == ""
    expect read_file_bytes("cut.sbp") == read_file_bytes("ended.sbp")
    expect cut.stderr.lines()[2..] == "{ended.stderr}{cut_warning}\n".lines()[2..]
  })
}

test "wherever a file is cut, it's refused, or warned of, or has lost only whole lines"
    with scenarios {
  last_lines = "f 7 12 11\nl 6 11 10\nf 1/1 1/1 -12/1 # thin\nv 1.25 2.5 3.75e1\n"
  ending = last_lines.replace("\n", each("\n", "\r\n"))
  scenarios.run(main, autostart: false, () => {
    for kept in 0..=ending.size {
      write_file("cut.obj", "{cut_mesh}\n{ending[..kept]}")
      encoded = run_command("encode cut.obj -t 0.1 -o cut.sbp")
      if kept == 0 or ending[kept - 1] == '\n' {
        expect encoded.exit_code == 0 and not encoded.stderr.contains("warning")
      } else if encoded.exit_code == 0 {
        expect encoded.stderr.ends_with("\n{cut_warning}\n")
      } else {
        expect encoded.exit_code == 1 and encoded.stderr.starts_with("panel: line ")
      }
    }
  })
}

test "an input is never overwritten" with scenarios {
  with_fender(() => {
    expect_refusal("encode fender.obj -t 1 -o ./fender.obj", "an output would overwrite fender.obj")
    expect_refusal("decode fender.obj -o fender.obj", "an output would overwrite fender.obj")
    expect_refusal(
      "encode fender.obj -t 1 -o a -p fender.obj",
      "an output would overwrite fender.obj",
    )
    expect read_mesh("fender.obj").triangles.size == 400
  })
}

test "a picture is written if it's asked for, but not over the panel file" with scenarios {
  with_fender(() => {
    write_file("thin.obj", "v 0 0 0\nv 90 0 0\nv 0 1 0\nf 1 2 3\n")
    expect run_command("encode thin.obj -t 0.1 -o a -p a.png").exit_code == 0
    expect read_file_bytes("a.png") is some(png) and png[1..4] == "PNG"

    expect_refusal("encode thin.obj -t 0.1 -o b -p b", "an output would overwrite b")
    expect read_file_bytes("b") == read_file_bytes("a")
  })
}

test "the report says when a picture is from both ends, and of which axis" with scenarios {
  (input, axis) = each((upright_doors, "z"), (leaning_doors, "y"), (shut_door, "x"))
  scenarios.run(main, autostart: false, () => {
    without_picture = tilt_lines(input, "-t 0.2")
    expect without_picture.size == 1
    expect tilt_lines(input, "-t 0.2 -p doors.png")
      == without_picture + ["picture: from +{axis}, then from -{axis}"]
  })
}

test "the view goes by the triangles as they're drawn: welded, wound alike and without repeats"
    with scenarios {
  strip = "v 0 0 0\nv 90 0 0\nv 90 1 0\nv 0 1 0\nf 1 2 3\n"
  rest = each("f 1 4 3\n", "f 3 2 1\n", "v 0 0 0\nv 90 1 0\nf 5 4 6\n")
  scenarios.run(main, autostart: false, () => {
    expect tilt_lines(strip + rest, "-t 0.1 -p a.png") == tilt_lines(strip + rest, "-t 0.1")
  })
}

test "the warning comes after every other line of the report" with scenarios {
  scenarios.run(main, autostart: false, () => {
    expect tilt_lines("v 0 0 0\nv 9 0 0\nf 1 2 2", "-t 0.1 -p a.png") == [
      "too thin: 1 triangle, starting at triangle 1",
      "picture: from +z, then from -z",
      cut_warning,
    ]
  })
}

const keep_mesh = "v 0 0 50\nv 10.37 0 51. # a whole number\nv 0 10.41 52.6#top\n"
  + "v 10.2 10.9 54.3 0.5 0.5 1.#QNAN0\nvn 0 0 1.#QNAN0\nf 1 2 3\nf 2 4 3\n"

test "a precise panel file outlasts a command that names it as both outputs" with scenarios {
  decoded = "v 0 0 50\nv 10.369766 -0.000026 50.999731\nv -0.000538 10.410214 52.600243\n"
    + "v 10.199039 10.900479 54.299775\nf 1 2 3\nf 2 4 3\n"
  scenarios.run(main, autostart: false, () => {
    write_file("keep.obj", keep_mesh)
    encoded = run_command("encode keep.obj -t 0.01 -o keep.sbp")
    expect encoded.exit_code == 0 and encoded.stderr.starts_with("4 vertices, 2 triangles")
    expect_refusal(
      "encode keep.obj -t 1 -o keep.sbp -p ./keep.sbp",
      "an output would overwrite keep.sbp",
    )
    expect run_command("decode keep.sbp -o back.obj") == CommandResult {}
    expect read_file("back.obj") == decoded
  })
}

test "whichever two of a command's files are one, by any names, it's refused and nothing changes"
    with scenarios {
  first = each("keep", "soft", "hard")
  second = each("keep", "./keep", "/here/keep", "folder/../keep", "soft", "hard", "top/keep")
  command = each(
    "encode {first} -t 1 -o {second}",
    "encode {first} -t 1 -o other -p {second}",
    "encode {first} -t 1 -o {second} -p other",
    "encode in.obj -t 1 -o {first} -p {second}",
    "decode {first} -o {second}",
  )

  scenarios.run(main, autostart: false, () => {
    for name in ["in.obj", "keep", "other", "folder/other"] { write_file(name, thin_mesh) }
    file_details.make_symlink("keep", "soft")
    file_details.make_symlink(".", "top")
    file_details.make_hard_link("keep", "hard")

    before = main_host().edit_disk(disk => copy disk.files)
    expect_refusal(command, "an output would overwrite {first}")
    expect main_host().edit_disk(disk => copy disk.files) == before
  })
}

test "however else the picture fails to be written, the new panel file is left" with scenarios {
  picture = each("folder", "missing/a.png", "in.obj/a.png", "circle", "locked.png", "a".repeat(300))
  scenarios.run(main, autostart: false, () => {
    for name in ["in.obj", "out.sbp", "folder/other"] { write_file(name, thin_mesh) }
    file_details.make_symlink("circle", "circle")
    main_host().edit_disk(disk => disk.denied.push("locked.png"))

    failed = run_command("encode in.obj -t 0.1 -o out.sbp -p {picture}")
    expect failed.exit_code == 1 and failed.stderr.starts_with("panel: \"{picture[..6]}")
    expect run_command("encode in.obj -t 0.1 -o alone.sbp").exit_code == 0
    expect read_file_bytes("out.sbp") == read_file_bytes("alone.sbp")
  })
}

test "whatever fails, the output is the old file or the new one" with scenarios {
  with_fender(() => {
    write_file("one.obj", "v 0 0 0\nv 1 0 0\nv 0 1 0\nf 1 2 3\n")
    write_file("one.sbp", "old")
    check_all_or_nothing("encode one.obj -t 0.1 -o one.sbp")
  })
}

test "the sample has the rows that are asked for, and options have long names" with scenarios {
  scenarios.run(main, autostart: false, () => {
    expect run_command("sample --rows 2 -o small.obj") == CommandResult {}
    encoded = run_command("encode small.obj --tolerance 0.2 --out small.sbp")
    expect encoded.exit_code == 0 and encoded.stdout == ""
    expect encoded.stderr.starts_with("15 vertices, 16 triangles, 4 crease edges\n")
  })
}

test "of all that another program exports, just the positions, triangles and creases come back"
    with scenarios {
  exported = "\u{feff}# exported\r\nmtllib door.mtl\r\n"
    + "v 0 0 0.25\r\nv\t1.25e1 0 -1 1\r\nv 12.5 +8.125 2 0.5 0.5 0.5\r\nv -0.5 8 0.75\r\n"
    + "vt 0 1\r\nvn 0 \\\r\n0 1\r\ng outer \\\r\n2 skin\r\n"
    + "f 1/1/1 2/1/1 3/1/1\r\nf -2//1 -1//1 -4//1\r\nl 4 3 2 1 4\r\n"
  decoded = "v 0 0 0.25\nv 12.5 0 -1\nv 12.5 8.125 2\nv -0.5 8 0.75\n"
    + "f 1 2 3\nf 3 4 1\nl 3 4\nl 2 3\nl 1 2\nl 1 4\n"
  scenarios.run(main, autostart: false, () => {
    write_file("export.obj", exported)
    encoded = run_command("encode export.obj -t 0.5 --max-tilt 45 -o export.sbp")
    expect encoded.exit_code == 0 and encoded.stdout == ""
    expect encoded.stderr.starts_with("4 vertices, 2 triangles, 4 crease edges\n")
    expect run_command("decode export.sbp -o back.obj") == CommandResult {}
    expect read_file("back.obj") == decoded
  })
}

test "a quad is refused, and so is a face that ran onto a wrapped normal" with scenarios {
  scenarios.run(main, autostart: false, () => {
    corners = "v 0 0 0\nv 10 0 0\nv 10 10 0\nv 0 10 0\n"
    write_file("quad.obj", corners + "f 1 2 3 4\n")
    write_file("wrapped.obj", corners + "f 1 2 3\nvn 0 \\\n0 1f 1 3 4\n")
    expect_refusal(
      "encode quad.obj -t 0.1 -o out",
      "line 5: a face needs exactly three corners, so triangulate the mesh first",
    )
    expect_refusal(
      "encode wrapped.obj -t 0.1 -o out",
      "line 7: two lines seem to have run together",
    )
  })
}

test "a vertex that's out of reach is named as the input numbers it" with scenarios {
  scenarios.run(main, autostart: false, () => {
    write_file("far.obj", "v 0 0 0\nv 0 0 0\nv 10 0 0\nv 0 1000001 0\nf 2 3 4\n")
    expect_refusal(
      "encode far.obj -t 0.001 -o out",
      "vertex 4 has a coordinate over a billion times the tolerance",
    )
  })
}

// Plain rounding collapses the second triangle, which has a 401st of the area.
test "the mean tilt is weighted by area" with scenarios {
  scenarios.run(main, autostart: false, () => {
    write_file(
      "speck.obj",
      "v 0 0 0\nv 10 0 0\nv 0 10 0\nv -0.5 0 0\nv 0 -0.5 0\nf 1 2 3\nf 1 4 5\n",
    )
    encoded = run_command("encode speck.obj -t 1 -o speck.sbp")
    expect encoded.exit_code == 0 and encoded.stdout == ""
    expect encoded.stderr.lines()[2]
      == "plain rounding: greatest error 0.5, mean tilt 0.2244 degrees"
  })
}
