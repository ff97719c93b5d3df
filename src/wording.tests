test "a story names up to three players" {
  expect listed(["bo"]) == "bo" and listed(["bo", "cy"]) == "bo and cy"
  expect listed(["bo", "cy", "di"]) == "bo, cy and di"
}
