// What the report says about the picture.
import server/scenarios
import ../fixtures { leaning_doors, shut_door, upright_doors }
import ../main { on_machine, report_after_means }

with scenarios

test "the report says when a picture is from both ends, and of which axis" {
  (input, axis) = each((upright_doors, "z"), (leaning_doors, "y"), (shut_door, "x"))
  on_machine(() => {
    without_picture = report_after_means(input, "-t 0.2")
    expect without_picture.size == 1
    expect report_after_means(input, "-t 0.2 -p doors.png")
      == without_picture + ["picture: from +{axis}, then from -{axis}"]
  })
}

test "the view goes by the triangles as they're drawn: welded, wound alike and without repeats" {
  strip = "v 0 0 0\nv 90 0 0\nv 90 1 0\nv 0 1 0\nf 1 2 3\n"
  rest = each("f 1 4 3\n", "f 3 2 1\n", "v 0 0 0\nv 90 1 0\nf 5 4 6\n")
  on_machine(() => {
    expect report_after_means(strip + rest, "-t 0.1 -p a.png")
      == report_after_means(strip + rest, "-t 0.1")
  })
}
