// Reads and writes XML with Python's xml.etree.ElementTree. etree.py answers the port.

// A name in one of OpenDocument's namespaces has its usual prefix, as in `text:p`, whichever prefix
// the file uses. The `xmlns` bindings are kept among the attributes.
pub type Content =
  | element(Text, Map<Text, Text>)
  | text(Text)
  | comment(Text)
  | instruction(Text, Text)

// A document crosses as its nodes in order. The root element has a depth of 0.
pub data Item { depth: Size, content: Content }

pub data BadXml { reason: Text }

pub port ElementTree {
  parse(source: [u8]) readonly -> List<Item> fails BadXml
  serialize(items: [Item]) readonly -> List<u8>
}
