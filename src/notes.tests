test "names are in byte order, even if they aren't UTF-8" {
  raw = system.decode_file_name(concat(["recipe", [0xa0]]))
  noted = misnamed_recipes(["recipeå", raw, "recipez"]).map(note => copy note.cut(':').0)
  expect noted == ["recipez", raw, "recipeå"]
}
