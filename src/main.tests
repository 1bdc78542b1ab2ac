// These tests run the real main on a simulated machine.
import server/scenarios { CommandResult, read_file, run_command }

// Runs a test's commands on a machine that has a small fender in fender.obj.
fn with_fender(scene: fn()) {
  scenarios.run(main, autostart: false, () => {
    expect run_command("sample --rows 10 -o fender.obj") == CommandResult {}
    scene()
  })
}

test "the sample is a mesh with a crease along it" with scenarios {
  with_fender(() => {
    fender = obj.parse(read_file("fender.obj") else panic("it wasn't written"))
    expect (fender.positions.size, fender.triangles.size, fender.creases.size) == (231, 400, 20)
  })
}
