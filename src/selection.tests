fn kinds_in(lists: [Text]) -> List<Text>? { (try parse(lists)).named.keys() }

test "lists add up, and each kind is kept once, in the order named" {
  expect kinds_in([".DXF,jpeg", "Tiff,dxf,JPG", "e57"]) == ["dxf", "jpg", "tif", "e57"]
}

test "a name that's empty, or has a dot or a slash after its first dot, is refused" {
  name = each("", ".", "..", "..dwg", "dwg.", "tar.gz", "._plan.dwg", "/", "a/b", "./dwg")
  lists: List<Text> = each([copy name], ["dxf,{name}"], ["{name},dxf"], ["dxf", copy name])
  expect parse(lists) is none
}

test "an extension that begins with an underscore isn't taken for a Mac's notes" {
  expect kinds_in(["._,._old"]) == ["_", "_old"]
}

test "no list selects every kind, and a list selects just its own" {
  kind = each("dwg", "dw", "jpg", "", "._")
  expect parse([])?.includes(kind) == true
  expect parse(["dwg"])?.includes(kind) == (kind == "dwg")
}
