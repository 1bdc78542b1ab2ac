// These tests run the real main on a simulated machine. Those in commands/ use the helpers here to
// do the same, with a file for each subject.
import server/scenarios { CommandResult, read_file, read_file_bytes, run_command, write_file }
import ./mesh { Mesh }

with scenarios

// Runs a test's commands on a machine that has the program, and no files.
pub fn on_machine(scene: fn()) { scenarios.run(main, autostart: false, scene) }

// Runs them on one that has a small fender in fender.obj.
pub fn with_fender(scene: fn()) {
  on_machine(() => {
    expect run_command("sample --rows 10 -o fender.obj") == CommandResult {}
    scene()
  })
}

pub fn read_mesh(name: Str) -> Mesh { obj.parse(read_file(name) else panic("it wasn't written")) }

pub fn expect_refusal(arguments: Str, message: Str) {
  expect run_command(arguments) == CommandResult { exit_code: 1, stderr: "panel: {message}\n" }
}

// Encodes a mesh to out.sbp, and returns the lines of the report that follow the mean tilts.
// They're about the worst tilts, thin triangles, the picture and a file that may be cut short.
pub fn report_after_means(input: Str, options: Str) -> List<Text> {
  write_file("in.obj", input)
  encoded = run_command("encode in.obj {options} -o out.sbp")
  expect encoded.exit_code == 0 and encoded.stdout == ""
  encoded.stderr.lines()[4..].map(line => "{line}")
}

test "the sample is a mesh with a crease along it" {
  with_fender(() => {
    fender = read_mesh("fender.obj")
    expect (fender.positions.size, fender.triangles.size, fender.creases.size) == (231, 400, 20)
  })
}

test "the sample has the rows that are asked for, and options have long names" {
  on_machine(() => {
    expect run_command("sample --rows 2 -o small.obj") == CommandResult {}
    encoded = run_command("encode small.obj --tolerance 0.2 --out small.sbp")
    expect encoded.exit_code == 0 and encoded.stdout == ""
    expect encoded.stderr.starts_with("15 vertices, 16 triangles, 4 crease edges\n")
  })
}

test "a mesh is encoded to a small file, and decoded again" {
  with_fender(() => {
    encoded = run_command("encode fender.obj -t 0.5 -o fender.sbp")
    expect encoded.exit_code == 0 and encoded.stdout == ""
    expect encoded.stderr.starts_with("231 vertices, 400 triangles, 20 crease edges\n")
    expect read_file_bytes("fender.sbp") is some(bytes) and bytes.size < 1000
    expect run_command("decode fender.sbp -o back.obj") == CommandResult {}

    (original, back) = (read_mesh("fender.obj"), read_mesh("back.obj"))
    expect back.triangles == original.triangles and back.creases == original.creases
    for at, position in original.positions {
      expect (back.positions[at] - position).length() <= 0.5
    }
  })
}

test "every digit survives, at the ends of the tolerance's range" {
  (tolerance, exponent) = each((1e-30, "e-30"), (1.0, ""), (1e30, "e30"))
  on_machine(() => {
    far = "999999998.76543{exponent}"
    write_file("far.obj", "v {far} -{far} 0.00012{exponent}\nv 0 0 0\nv 0 {far} 0\nf 3 1 2\n")
    expect run_command("encode far.obj -t {tolerance} -o far.sbp").exit_code == 0
    expect run_command("decode far.sbp -o back.obj") == CommandResult {}

    // The first vertex is an anchor.
    (original, back) = (read_mesh("far.obj"), read_mesh("back.obj"))
    expect back.triangles == [[2, 0, 1]]
    for at, limit in [tolerance / 10_000.0, tolerance, tolerance] {
      expect (back.positions[at] - original.positions[at]).length() <= limit
    }
  })
}
