// `decode --normals`.
import server/scenarios { CommandResult, read_file, read_file_bytes, run_command, write_file }
import ../main { on_machine }

with scenarios

// Also expects that all but the normals is the same without the option, and that `encode` reads the
// two outputs alike.
fn expect_normals(input: Str, counts: Str, decoded: Str) {
  on_machine(() => {
    write_file("in.obj", input)
    expect run_command("encode in.obj -t 0.1 -o in.sbp").stderr.starts_with(counts)
    expect run_command("decode in.sbp --normals -o shaded.obj") == CommandResult {}
    expect read_file("shaded.obj") == decoded

    expect run_command("decode in.sbp -o plain.obj") == CommandResult {}
    expect read_file("plain.obj") == without_normals(decoded)
    expect run_command("encode shaded.obj -t 0.1 -o shaded.sbp").exit_code == 0
    expect run_command("encode plain.obj -t 0.1 -o plain.sbp").exit_code == 0
    expect read_file_bytes("shaded.sbp") == read_file_bytes("plain.sbp")
  })
}

fn without_normals(text: Str) -> Text {
  kept = text.lines().filter(line => not line.starts_with("vn "))
  kept.map(line => line.words().map(word => word.cut('/').0).join(" ") + "\n").join("")
}

test "with --normals, each corner names a normal that's smoothed around its point" {
  input = "v 0 0 0\nv 40 0 3\nv 50 0 0\nv 0 20 1\nv 40 20 4.5\nv 50 20 1\nv 9 9 9\n"
    + "f 1 2 5\nf 1 5 4\nf 2 3 6\nf 2 6 5\n"
    + "l 1 4\n"
  decoded = "v 0 0 0\nv 39.99081 -0.01084 3.01297\nv 49.98807 -0.01476 0.01807\n"
    + "v 0 19.99872 1.00352\nv 39.99563 19.99902 4.5044\nv 49.99108 19.99029 1.01677\n"
    + "v 9 9 9\n"
    + "vn -0.08102 -0.062025 0.994781\nvn 0.057566 -0.070152 0.995874\n"
    + "vn -0.033547 -0.063549 0.997415\nvn -0.087089 -0.049926 0.994949\n"
    + "vn 0.286626 -0.047811 0.956849\nvn 0.307862 -0.059153 0.94959\n"
    + "f 1//1 2//2 5//3\nf 1//1 5//3 4//4\nf 2//2 3//5 6//6\nf 2//2 6//6 5//3\n"
    + "l 1 4\n"
  expect_normals(input, "7 vertices, 4 triangles, 1 crease edge", decoded)
}

test "copies of a point share a normal, so a seam doesn't show" {
  input = "v 0 0 0\nv 30 0 4\nv 30 20 4\nv 0 20 0\nv 30 0 4\nv 45 0 1\nv 45 20 1\nv 30 20 4\n"
    + "f 1 2 3\nf 1 3 4\nf 5 6 7\nf 5 7 8\n"
  decoded = "v 0 0 0\nv 29.99869 -0.00931 3.99508\nv 30.00241 20.00151 4.0002\n"
    + "v -0.00153 20.00524 0.00045\nv 29.99869 -0.00931 3.99508\n"
    + "v 44.99489 -0.01303 0.99885\nv 45.00201 19.9922 0.9984\n"
    + "v 30.00241 20.00151 4.0002\n"
    + "vn -0.132074 -0.000131 0.99124\nvn 0.033355 -0.000201 0.999444\n"
    + "vn -0.066417 -0.000164 0.997792\nvn -0.132139 -0.000032 0.991231\n"
    + "vn 0.195927 -0.000048 0.980619\nvn 0.196081 -0.000168 0.980588\n"
    + "f 1//1 2//2 3//3\nf 1//1 3//3 4//4\nf 5//2 6//5 7//6\nf 5//2 7//6 8//3\n"
  expect_normals(input, "8 vertices, 4 triangles, 0 crease edges", decoded)
}

test "triangles that are reversed, doubled, collapsed or only touching keep their own normals" {
  input = "v 0 0 0\nv 12 0 0\nv 12 12 0\nv 0 12 6\nv 24 12 0\nv 24 24 9\nv 0 0 48\n"
    + "v 0 12 48\nv 0 0 60\n"
    + "f 1 2 3\nf 1 4 3\nf 3 5 6\nf 7 8 9\nf 9 8 7\nf 2 2 3\n"
  decoded = "v 0 0 0\nv 11.99888 -0.00272 -0.00224\nv 11.99776 11.99456 -0.00192\n"
    + "v -0.0024 11.99856 5.9984\nv 23.99776 11.99584 0.00235\n"
    + "v 23.99776 23.99712 8.99989\nv 0 0 48\nv 0 12.00128 48\nv 0 0 60.00128\n"
    + "vn 0.000187 -0.000027 1\nvn -0.408172 0.40815 -0.816584\n"
    + "vn -0.000221 -0.599854 0.800109\nvn 1 0 0\nvn -1 0 0\nvn 0 0 1\n"
    + "f 1//1 2//1 3//1\nf 1//2 4//2 3//2\nf 3//3 5//3 6//3\nf 7//4 8//4 9//4\n"
    + "f 9//5 8//5 7//5\nf 2//6 2//6 3//6\n"
  expect_normals(input, "9 vertices, 6 triangles, 0 crease edges", decoded)
}
