import ./proofreader { pictures_of, svg_of }
import ./reader { between }
import ./scripts { crates, sale_of }

test "strange furniture is under a dust sheet, with its name below" {
  pictures = pictures_of("Lots: stuffed_pike")
  expect pictures.flat_map(picture => picture.pieces).map(piece => (piece.shape, piece.is_pale))
    == [("under_a_sheet", false)]
  expect pictures[0].names[0].map(line => line.words) == ["stuffed", "pike"]
}

test "every piece has its own shape, in ink and as a pale patch" {
  names = [
    "wardrobe", "bed", "clock", "chair", "lamp", "table", "mirror", "sofa", "piano", "vase",
    "trunk", "cradle",
  ].map(name => "{name}") + crates(7)
  row = names.join(" ")
  svg = svg_of(sale_of("Lots: {row}. {row}. {"Sold. ".repeat(names.size)} Going. Key"))

  // A viewer would draw nothing for a reference that leads nowhere.
  for link in ["href=\"#", "url(#"] {
    ids = svg.split_text(link)[1..].map(rest => rest.cut('"').0.cut(')').0)
    for id in Set.of(ids) { expect svg.count(" id=\"{id}\"") == 1 }
  }

  // They're all drawn in order each time: in the list, in the row, at each gavel and as holes.
  shapes = reader.read(svg).flat_map(picture => picture.pieces).map(piece => piece.shape)
  expect shapes.chunks(names.size).all(drawn => drawn == shapes[..names.size])

  var outlines = Set<Text>()
  for shape in shapes[..names.size] {
    outline = between(svg, "<g id=\"{shape}-ink\"><path class=\"ink\" d=\"", "\"")
    patch = between(svg, "<g id=\"{shape}-patch\">", "</g>")
    expect patch.contains("class=\"pale\" d=\"{outline}\"") and not patch.contains("\"ink\"")
    expect outlines.add(outline)
  }
}

test "a dust sheet keeps its shape all through the score, and differs from its neighbors" {
  names = crates(each(2, 7, 8, 52))
  row = names.join(" ")
  svg = svg_of(sale_of("Lots: {row}. {row}. Sold. Going"))
  shapes = reader.read(svg).flat_map(picture => picture.pieces).map(piece => piece.shape)
  listed = shapes[..names.size]
  expect shapes == listed.list().repeat(4)
  expect Set.of(listed).size == min(names.size, 7)
  for lot in 1..names.size { expect listed[lot] != listed[lot - 1] }
}
