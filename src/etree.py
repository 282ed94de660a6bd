"""The Python side of etree.stet."""
import re
from xml.etree import ElementTree

from stet import Attribute, Node, NotXml

DECLARED_ENCODING = re.compile(rb"""<\?xml[^>]*\sencoding\s*=\s*["']([\w.-]+)""")


def parse(contents):
    try:
        root = parse_any_encoding(contents)
    except (ElementTree.ParseError, LookupError, ValueError) as error:
        raise NotXml(str(error))
    return flatten(root)


def parse_any_encoding(contents):
    try:
        return ElementTree.fromstring(contents)
    except ValueError:
        # Expat refuses multi-byte encodings such as Shift_JIS, so Python decodes those first.
        declared = DECLARED_ENCODING.match(contents)
        if declared is None:
            raise
        return ElementTree.fromstring(contents.decode(declared[1].decode()))


def flatten(root):
    nodes = []
    waiting = [(None, root)]
    while waiting:
        parent, element = waiting.pop()
        text = element.text or ""
        if len(element):
            text += "".join([child.tail or "" for child in element])
            waiting += [(len(nodes), child) for child in reversed(element)]
        attributes = [Attribute(name, value) for name, value in element.items()]
        nodes.append(Node(parent, element.tag, attributes, text))
    return nodes
