import ./helpers { tray_of }

test "functions, methods and constructors are written as they're called" {
  var tray = tray_of(
    "load(FileName) -> Image\nnew Size()\nImage.resize(Size, sharp?: Bool) -> Image",
    ["FileName"],
  )
  for id in 0..3 { expect tray.follow(id) }

  expect script(tray) == """
    # Given file_name: FileName
    image = load(file_name)
    size = new Size()
    image_2 = image.resize(size)
    """
}

test "any type gets a plain name" {
  tray = tray_of("", ["URL", "Map<Key, List<Row>>", "Row[]", "fs::File", "Sha256Hash", "Größe"])
  expect variable_names(tray)
    == ["url", "map_key_list_row", "row_list", "fs_file", "sha256_hash", "größe"]
}

test "a name isn't shared with another thing, a function or a module" {
  tray = tray_of("image() -> Image\njson.parse() -> Json", ["Image", "IMAGE", "Image_2", "Json"])
  expect variable_names(tray) == ["image_2", "image_3", "image_2_2", "json_2"]
}

test "nor does it hide a class that's constructed, or a module that's written with colons" {
  tray = tray_of("new json.Parser()\nnew set<Key>()\nfs::open() -> File", ["Json", "Set", "Fs"])
  expect variable_names(tray) == ["json_2", "set_2", "fs_2"]
}
