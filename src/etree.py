"""The Python side of etree.stet."""
import functools
import xml.etree.ElementTree as ET

from stet import BadXml, Content, Item

ODF = "urn:oasis:names:tc:opendocument:xmlns:"
URI_OF = {
    "calcext": "urn:org:documentfoundation:names:experimental:calc:xmlns:calcext:1.0",
    "chart": ODF + "chart:1.0",
    "draw": ODF + "drawing:1.0",
    "field": "urn:openoffice:names:experimental:ooo-ms-interop:xmlns:field:1.0",
    "fo": ODF + "xsl-fo-compatible:1.0",
    "form": ODF + "form:1.0",
    "loext": "urn:org:documentfoundation:names:experimental:office:xmlns:loext:1.0",
    "office": ODF + "office:1.0",
    "presentation": ODF + "presentation:1.0",
    "style": ODF + "style:1.0",
    "svg": ODF + "svg-compatible:1.0",
    "table": ODF + "table:1.0",
    "text": ODF + "text:1.0",
    "xml": "http://www.w3.org/XML/1998/namespace",
}
PREFIX_OF = {uri: prefix for prefix, uri in URI_OF.items()}

# ElementTree writes by recursion, so it couldn't write back a document that's much deeper.
MAX_DEPTH = 500


@functools.lru_cache(maxsize=4096)
def usual_name(name):
    """Turns ElementTree's {uri}p into text:p. A name in an unknown namespace stays as it is."""
    uri, _, local = name[1:].rpartition("}")
    return f"{PREFIX_OF[uri]}:{local}" if uri in PREFIX_OF else name


class ItemBuilder:
    """A parser target. The standard one forgets the prefixes, which formulas use in their values."""

    def __init__(self):
        self.items = []
        self.depth = 0
        self.bindings = {}
        self.text = []

    def add(self, content):
        self.flush_text()
        self.items.append(Item(self.depth, content))

    def flush_text(self):
        if self.text:
            self.items.append(Item(self.depth, Content.text("".join(self.text))))
            self.text = []

    def start_ns(self, prefix, uri):
        self.bindings[f"xmlns:{prefix}" if prefix else "xmlns"] = uri

    def start(self, tag, given):
        if self.depth == MAX_DEPTH:
            raise BadXml(f"elements are nested more than {MAX_DEPTH} deep")
        attributes, self.bindings = self.bindings, {}
        for name, value in given.items():
            attributes[usual_name(name)] = value
        self.add(Content.element(usual_name(tag), attributes))
        self.depth += 1

    def end(self, _tag):
        self.flush_text()
        self.depth -= 1

    def data(self, text):
        self.text.append(text)

    def comment(self, text):
        self.add(Content.comment(text))

    def pi(self, target, text):
        self.add(Content.instruction(target, text))

    def doctype(self, _name, _public_id, _system_id):
        raise BadXml("OpenDocument files have no DOCTYPE")

    def close(self):
        return self.items


def parse(source):
    parser = ET.XMLParser(target=ItemBuilder())
    try:
        parser.feed(source)
        return parser.close()
    except (ET.ParseError, LookupError, ValueError) as error:  # The last two are for encodings.
        raise BadXml(str(error)) from error


def make_element(name, attributes, outer_scope):
    """Returns an element that's spelled with the file's own prefixes, and the prefixes in scope."""
    scope = outer_scope
    spelled = {key: uri for key, uri in attributes.items() if key.partition(":")[0] == "xmlns"}
    others = [(key, value) for key, value in attributes.items() if key not in spelled]
    if spelled:
        scope = scope | {key.partition(":")[2]: uri for key, uri in spelled.items()}

    def spell(name, is_tag):
        nonlocal scope
        if name.startswith("{"):
            uri, _, local = name[1:].rpartition("}")
        elif ":" in name:
            usual, _, local = name.partition(":")
            uri = URI_OF[usual]
            if scope.get(usual) == uri:
                return name
        else:
            return name

        for prefix, bound in scope.items():
            if bound == uri and (prefix or is_tag):
                return f"{prefix}:{local}" if prefix else local

        # The conversion added a name in a namespace that the file didn't use.
        prefix = PREFIX_OF[uri]
        while prefix in scope:
            prefix += "_"
        scope = scope | {prefix: uri}
        spelled[f"xmlns:{prefix}"] = uri
        return f"{prefix}:{local}"

    tag = spell(name, is_tag=True)
    for key, value in others:
        spelled[spell(key, is_tag=False)] = value
    return ET.Element(tag, spelled), scope


def serialize(items):
    top = ET.Element(None)  # An element with no tag is written as its children.
    path = [(top, {"xml": URI_OF["xml"]})]
    for item in items:
        del path[item.depth + 1:]
        parent, scope = path[-1]
        match item.content:
            case Content.element(name, attributes):
                element, scope = make_element(name, attributes, scope)
                parent.append(element)
                path.append((element, scope))
            case Content.text(text) if len(parent):
                parent[-1].tail = (parent[-1].tail or "") + text
            case Content.text(text):
                parent.text = (parent.text or "") + text
            case Content.comment(text):
                parent.append(ET.Comment(text))
            case Content.instruction(target, text):
                parent.append(ET.ProcessingInstruction(target, text))

    # ElementTree leaves a carriage return in text as it is, and it would be read back as a newline.
    body = ET.tostring(top, encoding="unicode").replace("\r", "&#13;")
    return f'<?xml version="1.0" encoding="UTF-8"?>\n{body}\n'.encode()
