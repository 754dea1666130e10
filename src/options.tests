test "outputs are named after the picture" {
  expect stem("art/a.b.png") == "a.b" and stem("a.d/hero") == "hero" and stem(".png") == ".png"
}
