// The command line, and all of the program's input and output.
import cli
import io
import system
import ./obj
import ./sample

// Compresses a triangle mesh so that its reflections stay smooth.
type Command =
  | sample(Sample)  // write a car's fender, in millimeters, as an OBJ mesh

data Sample {
  out: cli.File,    // the OBJ file to write
  rows: Rows = 80,  // how many rows of triangles it has
}

// The fender's vertices have to be countable in 32 bits.
type Rows = Int where 1 <= it <= 46_000

Command is cli.Cli
Sample is cli.Cli { out as "-o --out" }

fn save(path: Path, contents: [u8]) { io.save_or_print(path, add => add(contents)) }

fn run(command: Command) {
  match command {
    :sample(options) => save(options.out.path(), obj.write(sample.fender(options.rows)))
  }
}

fn main() -> u8 {
  command = cli.read<Command>("panel") catch e { return cli.report(e) }
  run(command) catch e { return io.report(1, "panel: {system.unquoted_line("{e}")}") }
  0
}
