"""The Python side of etree.stet."""
import codecs
import re
from xml.etree import ElementTree

from stet import Attribute, Node, NotXml, Prefix, Tree

DECLARED_ENCODING = re.compile(rb"""<\?xml[^>]*\sencoding\s*=\s*["']([\w.-]+)""")
EXPAT_ENCODINGS = {"utf-8", "utf-16", "utf-16be", "utf-16le", "iso-8859-1", "us-ascii"}


class Builder(ElementTree.TreeBuilder):
    """Also keeps the namespace prefixes, which a plain tree forgets."""

    def __init__(self):
        super().__init__()
        self.prefixes = set()

    def start_ns(self, name, uri):
        if name:
            self.prefixes.add((name, uri))


def parse(contents):
    try:
        return read_tree(decoded_if_needed(contents))
    except (ElementTree.ParseError, LookupError, ValueError) as error:
        raise NotXml(str(error))


def decoded_if_needed(contents):
    """Expat takes any encoding that it doesn't know to have one byte for each character."""
    unmarked = contents.removeprefix(codecs.BOM_UTF8)
    declared = DECLARED_ENCODING.match(unmarked)
    encoding = declared[1].decode().lower() if declared else "utf-8"
    return contents if encoding in EXPAT_ENCODINGS else unmarked.decode(encoding)


def read_tree(source):
    builder = Builder()
    root = ElementTree.fromstring(source, ElementTree.XMLParser(target=builder))
    return Tree(flatten(root), [Prefix(name, uri) for name, uri in sorted(builder.prefixes)])


def flatten(root):
    nodes = []
    waiting = [(None, root)]
    while waiting:
        parent, element = waiting.pop()
        text = element.text or ""
        if len(element):
            text += "".join([child.tail or "" for child in element])
            waiting += [(len(nodes), child) for child in reversed(element)]
        attributes = [Attribute(name, value) for name, value in element.items()]
        nodes.append(Node(parent, element.tag, attributes, text))
    return nodes
