// The command line, and all of the program's input and output.
import cli
import error
import io
import system
import ./codec
import ./comparison
import ./grid { Tolerance }
import ./obj
import ./plain_rounding
import ./report
import ./sample
import ./tilt { MaxTilt }
import ./viewpoint { Viewpoint }

// Compresses a triangle mesh so that its reflections stay smooth.
type Command =
  | encode(mesh: cli.File, Encode)   // compress an OBJ mesh into a panel file
  | decode(panel: cli.File, Decode)  // turn a panel file back into an OBJ mesh
  | sample(Sample)                   // write a car's fender, in millimeters, as an OBJ mesh

data Encode {
  out: cli.File,         // the panel file to write
  tolerance: Tolerance,  // how far a vertex may move, in the mesh's own units
  max_tilt: MaxTilt?,    // how far a triangle may turn, from 0.01 to 45, unless it's too thin
  picture: cli.File?,    // a PNG file to write, which compares reflections with plain rounding's
}

data Decode {
  out: cli.File,  // the OBJ file to write
  normals: Bool,  // give each corner a normal, which is smooth across seams and sharp at creases
}

data Sample {
  out: cli.File,    // the OBJ file to write
  rows: Rows = 80,  // how many rows of triangles it has
}

// The fender's triangles have to be countable in 32 bits.
type Rows = Int where 1 <= it < 1 << 15

Command is cli.Cli

Encode is cli.Cli {
  out as "-o --out",
  tolerance as "-t --tolerance DISTANCE",
  max_tilt as "--max-tilt DEGREES",
  picture as "-p --picture"
}

Decode is cli.Cli { out as "-o --out" }
Sample is cli.Cli { out as "-o --out" }

fn encode(input: Path, out: Path, tolerance: Tolerance, max_tilt: MaxTilt?, picture: Path?) {
  // The first file saved is the panel file. It decodes to the input's triangles and creases, with
  // each vertex within the tolerance, and each triangle within any limit on tilt.
  claim if succeeds { io.save called }
  claim before io.save(path, saved, _) {
    io.save called
      or (path == out and any io.read(from, _) returned text {
        from == input
          and saved == codec.encode(obj.parse(text), tolerance, max_tilt).bytes
          and codec.is_faithful(obj.parse(text), codec.decode(saved), tolerance)
          and tilt.is_within(obj.parse(text), codec.decode(saved), tolerance, max_tilt)
      })
  }

  // Nothing is saved until each two of the files have been found to be different. If the picture's
  // path can't be followed, only the panel file is saved.
  claim before io.save(_, _, _) {
    io.is_same_file(input, out) returned false
      and if picture is some(png) {
        (io.is_same_file(input, png) returned false and io.is_same_file(out, png) returned false)
          or (not io.save called and io.is_same_file(_, png) failed)
      }
  }

  keep_apart(input, out)
  if picture is some(path) {
    // A path that can't be followed reaches no file. It fails again once the panel file is saved.
    keep_picture_apart(input, out, path) catch io.Error { reason: :denied | :invalid, .. } {}
  }

  text = io.read(input)
  original = obj.parse(text)
  if original.triangles.is_empty() { fail error.other("the input has no OBJ triangles") }

  encoded = codec.encode(original, tolerance, max_tilt)
  io.save(out, encoded.bytes)

  rounded = plain_rounding.apply(original, tolerance)
  var seen_from: Viewpoint? = none
  if picture is some(path) {
    keep_picture_apart(input, out, path)  // A panel file that's new can only be matched now.
    drawn = comparison.draw(original, rounded, encoded.decoded)
    io.save(path, drawn.picture.to_png())
    seen_from = drawn.viewpoint
  }

  // This goes to standard error, in case the panel file went to standard output.
  thin_below = tilt.thin_below(tolerance, max_tilt)
  io.print_error(report.describe(original, text, encoded, rounded, thin_below, seen_from))
}

fn decode(input: Path, out: Path, with_normals: Bool) {
  // The text that's saved reads back as exactly the mesh in the panel file, with normals or not.
  claim if succeeds { io.save called }
  claim before io.save(path, text, _) {
    path == out and any io.read(from, _) returned panel {
      from == input and obj.parse(text) == codec.decode(panel)
    }
  }

  // The panel file is never saved over.
  claim before io.save(path, _, _) { io.is_same_file(input, path) returned false }

  keep_apart(input, out)
  if with_normals {
    (decoded, shading) = codec.decode_with_normals(io.read(input))
    io.save(out, obj.write(decoded, shading))
  } else {
    io.save(out, obj.write(codec.decode(io.read(input))))
  }
}

fn keep_apart(kept: Path, out: Path) {
  if io.is_same_file(kept, out) { fail error.other("an output would overwrite {kept}") }
}

fn keep_picture_apart(input: Path, out: Path, picture: Path) {
  keep_apart(input, picture)
  keep_apart(out, picture)
}

fn run(command: Command) {
  match command {
    :encode(input, options) => encode(
      input.path(),
      options.out.path(),
      options.tolerance,
      options.max_tilt,
      options.picture?.path(),
    )
    :decode(input, options) => decode(input.path(), options.out.path(), options.normals)
    :sample(options) => io.save(options.out.path(), obj.write(sample.fender(options.rows)))
  }
}

fn main() -> u8 {
  command = cli.read<Command>("panel") catch e { return cli.report(e) }
  run(command) catch e { return io.report(1, "panel: {system.unquoted_line("{e}")}") }
  0
}
