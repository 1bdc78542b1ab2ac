// Meshes that have several vertices at one place.
import vectors { vec3 }
import server/scenarios { CommandResult, read_file, read_file_bytes, run_command, write_file }
import ../fixtures { loosened, slowly_welded }
import ../main { expect_refusal, on_machine }
import ../mesh { Mesh }
import ../obj
import ../sample

with scenarios

// Two patches of nine vertices each. Vertices 10, 13 and 16 are copies of 3, 6 and 9.
const seam_vertices = "v 0 0 8\nv 10 0 15\nv 20 0 16\n"
  + "v 0 10 13\nv 10 10 19\nv 20 10 20\n"
  + "v 0 20 6\nv 10 20 13\nv 20 20 14\n"
  + "v 20 0 16\nv 30 0 12\nv 40 0 2\n"
  + "v 20 10 20\nv 30 10 16\nv 40 10 6\n"
  + "v 20 20 14\nv 30 20 9\nv 40 20 0\n"

const seam_faces = "f 1 2 5\nf 1 5 4\nf 2 3 6\nf 2 6 5\n"
  + "f 4 5 8\nf 4 8 7\nf 5 6 9\nf 5 9 8\n"
  + "f 10 11 14\nf 10 14 13\nf 11 12 15\nf 11 15 14\n"
  + "f 13 14 17\nf 13 17 16\nf 14 15 18\nf 14 18 17\n"

fn expect_seam_to_decode(input: Str, decoded: Str) {
  on_machine(() => {
    write_file("seam.obj", input)
    encoded = run_command("encode seam.obj -t 0.5 -o seam.sbp")
    expect encoded.exit_code == 0 and encoded.stderr.starts_with("18 vertices, 16 triangles")
    expect run_command("decode seam.sbp -o back.obj") == CommandResult {}
    expect read_file("back.obj") == decoded
  })
}

test "a seam stays shut, and is smoothed across" {
  decoded = "v 0 0 8\nv 10.01049 0.01625 14.99159\nv 20.0152 0.02672 15.96552\n"
    + "v 0.01035 10.00459 13.00518\nv 10.0086 10.0086 18.97974\nv 20.01239 10.01815 19.96748\n"
    + "v 0.01246 20.00094 5.99145\nv 10.00881 20.00305 12.98469\nv 20.00958 20.00958 13.95967\n"
    + "v 20.0152 0.02672 15.96552\nv 30.01598 0.03326 11.96182\nv 40.01233 0.03537 1.95011\n"
    + "v 20.01239 10.01815 19.96748\nv 30.01618 10.0277 15.95543\nv 40.01444 10.03172 5.94535\n"
    + "v 20.00958 20.00958 13.95967\nv 30.0143 20.02006 8.98307\nv 40.02478 20.0363 -0.02663\n"
  expect_seam_to_decode(seam_vertices + seam_faces, decoded + seam_faces)
}

test "a crease on one side of a seam is a crease for both" {
  vertices = seam_vertices.replace("14\nv 20 0 16", "14\nv 2e1 -0.0 16")
  rest = seam_faces + "l 10 13\nl 13 16\n"
  decoded = "v -0.01182 -0.02334 8.05106\nv 9.99778 -0.00798 15.03759\nv 20 0 16\n"
    + "v -0.00095 9.98177 13.05978\nv 9.99716 9.98564 19.03436\nv 20 9.99424 20.01408\n"
    + "v 0.00139 19.97835 6.0477\nv 9.99796 19.98068 13.04394\nv 20 19.98848 14.03392\n"
    + "v 20 0 16\nv 30.00204 0.0078 11.99918\nv 39.99861 0.01013 1.98763\n"
    + "v 20 9.99424 20.01408\nv 30.00284 10.00284 15.99656\nv 40.00095 10.00671 5.98439\n"
    + "v 20 19.98848 14.03392\nv 30.00222 19.99646 9.03361\nv 40.01182 20.01182 0.01627\n"
  expect_seam_to_decode(vertices + rest, decoded + rest)
}

test "the counts go by the input, and the anchors, errors and picture by the welded mesh" {
  on_machine(() => {
    hood =
      sample.sheet(4, 4, (x, y) => vec3(9.0 * x, y, -(x - 0.5).powi(2) - 0.3 * (y - 0.5).abs()))
    loose = loosened(Mesh { ..hood, creases: sample.row_edges(4, 2) })
    write_file("loose.obj", obj.write(loose))
    write_file("welded.obj", obj.write(slowly_welded(loose)))
    own_run = run_command("encode loose.obj -t 0.01 -o loose.sbp -p loose.png")
    welded_run = run_command("encode welded.obj -t 0.01 -o welded.sbp -p welded.png")
    (own, welded) = (own_run.stderr.lines(), welded_run.stderr.lines())

    panel = read_file_bytes("loose.sbp") else panic("it wasn't written")
    expect own[0] == "96 vertices, 32 triangles, 4 crease edges"
    expect own[1].contains("({(8.0 * F64(panel.size) / 96.0).to_fixed(2)} bits per vertex)")
    expect own[1].cut(')').1 == welded[1].cut(')').1 and own[2..] == welded[2..]
    expect read_file_bytes("loose.png") is some(png) and read_file_bytes("welded.png") == png
  })
}

test "a crease has to be an edge as the input numbers it" {
  on_machine(() => {
    write_file("seam.obj", seam_vertices + seam_faces + "l 3 13\n")
    expect_refusal(
      "encode seam.obj -t 1 -o out",
      "line 35: a crease has to follow the edges of triangles",
    )
  })
}

test "vertices that are merely close stay separate" {
  on_machine(() => {
    vertices = "v 0 0 0\nv 10 0 0\nv 10 10 0\nv 0 0 1e-9\nv 10 10 1e-9\nv 0 10 0\n"
    write_file("near.obj", vertices + "f 1 2 3\nf 4 5 6\n")
    encoded = run_command("encode near.obj -t 0.1 -o near.sbp")
    expect encoded.exit_code == 0 and encoded.stderr.contains("2 anchors")
  })
}
