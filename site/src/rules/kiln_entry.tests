import ./examples { small_kiln, stock }

test "a form that's saved untouched changes nothing, in either units" (kiln: Kiln, units: Units) {
  original = Kiln { ..kiln, posts: small_kiln().posts }
  expect of(original, units).kiln() == original
}

test "posts are sorted, a blank row is skipped, and a height can't be listed twice" {
  var typed = of(small_kiln(), :centimeters)
  typed.posts = [
    PostEntry { height: "10", count: "3" },
    PostEntry {},
    PostEntry { height: "5", count: "0" },
  ]
  expect typed.kiln().posts == [stock(50, 0), stock(100, 3)]
  typed.posts[1] = PostEntry { height: "10.0", count: "1" }
  expect typed.kiln() fails Mistake { message: "Posts of 10 cm are listed twice." }
}
