const prolog = "<?xml version=\"1.0\" encoding=\"UTF-8\"?>\n"
const text_uri = "urn:oasis:names:tc:opendocument:xmlns:text:1.0"

test "a document is written back as it was read" {
  source = each(
    `<a b="1 &amp; &quot;2&quot;&#10;">x &lt; y<c />ü😀&#13; <d>e</d></a>`,
    `<?before it?><!-- one --><a><!-- two -->b<?in side?></a><!-- three -->`,
    `<a xmlns:of="urn:formulas" formula="of:=1" xml:id="x" />`,
    `<a xmlns="urn:one" xmlns:p="urn:two"><p:b xmlns:p="urn:three" p:c="1" /><d xmlns="" /></a>`,
    "<t:p xmlns:t=\"{text_uri}\" xmlns:text=\"urn:other\" t:style-name=\"A\"><text:p /></t:p>",
  )
  expect Tree.parse(source).serialize().utf8_lossy() == "{prolog}{source}\n"
}

test "names have their usual prefixes, whichever the file uses" {
  tree =
    Tree.parse("<p xmlns='{text_uri}' xmlns:t='{text_uri}' t:style-name='A'>a<![CDATA[<]]>b</p>")
  expect tree.name(tree.root()) == "text:p"
  expect tree.attribute(tree.root(), "text:style-name") == "A"
  expect tree.text(tree.children(tree.root())[0]) == "a<b"
}

test "another encoding is read" {
  tree = Tree.parse(concat(["<?xml version='1.0' encoding='ISO-8859-1'?><a>", [0xe4], "</a>"]))
  expect tree.serialize().utf8_lossy() == "{prolog}<a>ä</a>\n"
}

test "what isn't plain, well-formed XML is refused" {
  source = each(
    "",
    "<a>",
    "<p:a/>",
    "<!DOCTYPE a [<!ENTITY b 'c'>]><a>&b;</a>",
    "<?xml version='1.0' encoding='nonsense'?><a/>",
    "<?xml version='1.0' encoding='shift_jis'?><a/>",
  )
  expect Tree.parse(source) fails etree.BadXml { .. }
}

test "the deepest document that's read can be written" {
  deepest = "<a>".repeat(500) + "b" + "</a>".repeat(500)
  expect Tree.parse(deepest).serialize().contains(deepest)
  expect Tree.parse("<a>{deepest}</a>") fails etree.BadXml { .. }
}

test "stretches are wrapped where they are, even in the middle of a text" {
  var tree = Tree.parse("<p>a☐cd<m/>ef<n/>g</p>")
  parent = tree.root()
  places: List<(Size, Size, Size, Size)> = [(0, 1, 0, 4), (0, 5, 2, 1), (2, 1, 4, 0)]
  stretches = places.map(place => Stretch {
    parent,
    start: Point { child: place.0, offset: place.1 },
    end: Point { child: place.2, offset: place.3 },
  })

  wrappers = tree.wrap(parent, stretches, "w")
  expect wrappers.map(id => tree.all_text(id)) == ["☐", "de", "f"]
  expect tree.serialize().utf8_lossy() == "{prolog}<p>a<w>☐</w>c<w>d<m />e</w><w>f<n /></w>g</p>\n"
}
