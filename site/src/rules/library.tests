import ./function { Parameter }

fn pictures() -> Library {
  image = Parameter { type_name: "Image" }
  var library = Library()
  _ = library.add_parent("Thumbnail", "Image")
  library.add_function(Function { name: "blank", returns: "Image" })
  library.add_function(Function {
    name: "shrink",
    kind: :method,
    needs: [image],
    returns: "Thumbnail",
  })

  library.add_function(Function { name: "cache", needs: [Parameter { type_name: "Thumbnail" }] })
  library.add_function(Function { name: "window", options: [image] })
  library
}

test "a type is made by what makes its subtypes, and not by what makes its parent" {
  expect pictures().makers("Image") == [0, 1]
  expect pictures().makers("Thumbnail") == [1]
}

test "a type inherits what accepts its parent, and not what accepts its subtypes" {
  expect pictures().users("Thumbnail") == [1, 2, 3]
  expect pictures().users("Image") == [1, 3]
}

test "a parent that's declared twice is listed once" {
  var library = pictures()
  expect library.add_parent("Thumbnail", "Image")
  expect library.types.get("Thumbnail") == TypeInfo { parents: ["Image"] }
  expect library.hierarchy.family("Image") == ["Image", "Thumbnail"]
}

expect pictures().ids().keys()
  == ["blank() -> Image", "Image.shrink() -> Thumbnail", "cache(Thumbnail)", "window()"]
