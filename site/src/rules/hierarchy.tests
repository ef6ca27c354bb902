test "a subtype stands in for its ancestors, whichever link was declared first" {
  var hierarchy = Hierarchy()
  expect hierarchy.extend("Thumbnail", "Bitmap") and hierarchy.extend("Bitmap", "Image")
  expect hierarchy.extend("Icon", "Thumbnail")
  expect hierarchy.lineage("Icon") == ["Icon", "Thumbnail", "Bitmap", "Image"]
  expect hierarchy.family("Bitmap") == ["Bitmap", "Thumbnail", "Icon"]
  expect not hierarchy.fits("Image", "Thumbnail")
}

test "siblings, and two parents of one child, don't stand in for each other" {
  var hierarchy = Hierarchy()
  expect hierarchy.extend("File", "Reader") and hierarchy.extend("File", "Writer")
  expect hierarchy.extend("Socket", "Reader")
  expect hierarchy.fits("File", "Reader") and hierarchy.fits("File", "Writer")
  expect not hierarchy.fits("Socket", "File") and not hierarchy.fits("Reader", "Writer")
}

test "a circle is refused" {
  var hierarchy = Hierarchy()
  expect hierarchy.extend("A", "B") and hierarchy.extend("B", "C")
  expect not hierarchy.extend("C", "A") and not hierarchy.extend("A", "A")
  expect not hierarchy.fits("C", "A")
}
