"""The Python side of etree.stet."""
import re
from xml.etree import ElementTree

from stet import Attribute, Node, NotXml, Prefix, Tree

DECLARED_ENCODING = re.compile(rb"""<\?xml[^>]*\sencoding\s*=\s*["']([\w.-]+)""")


class Builder(ElementTree.TreeBuilder):
    """Also keeps the namespace prefixes, which a plain tree forgets."""

    def __init__(self):
        super().__init__()
        self.prefixes = set()

    def start_ns(self, name, uri):
        if name:
            self.prefixes.add((name, uri))


def parse(contents):
    try:
        return parse_any_encoding(contents)
    except (ElementTree.ParseError, LookupError, ValueError) as error:
        raise NotXml(str(error))


def parse_any_encoding(contents):
    try:
        return read_tree(contents)
    except ValueError:
        # Expat refuses multi-byte encodings such as Shift_JIS, so Python decodes those first.
        declared = DECLARED_ENCODING.match(contents)
        if declared is None:
            raise
        return read_tree(contents.decode(declared[1].decode()))


def read_tree(source):
    builder = Builder()
    root = ElementTree.fromstring(source, ElementTree.XMLParser(target=builder))
    return Tree(flatten(root), [Prefix(name, uri) for name, uri in sorted(builder.prefixes)])


def flatten(root):
    nodes = []
    waiting = [(None, root)]
    while waiting:
        parent, element = waiting.pop()
        text = element.text or ""
        if len(element):
            text += "".join([child.tail or "" for child in element])
            waiting += [(len(nodes), child) for child in reversed(element)]
        attributes = [Attribute(name, value) for name, value in element.items()]
        nodes.append(Node(parent, element.tag, attributes, text))
    return nodes
