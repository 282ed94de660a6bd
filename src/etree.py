"""The Python side of etree.stet."""
import codecs
import re
from xml.etree import ElementTree
from xml.parsers import expat

from stet import Attribute, Node, NotXml, Prefix, Tree

DECLARED_ENCODING = re.compile(rb"""<\?xml(?=\s)[^>]*\sencoding\s*=\s*["']([\w.-]+)""")
EXPAT_ENCODINGS = {"utf-8", "utf-16", "utf-16be", "utf-16le", "iso-8859-1", "us-ascii"}
ENTITY_REFERENCE = re.compile(r"&([^#&;]+);")
UNDEFINED_ENTITY = expat.errors.codes[expat.errors.XML_ERROR_UNDEFINED_ENTITY]


class Builder(ElementTree.TreeBuilder):
    """Also keeps the namespace prefixes and whether there's a DOCTYPE, which a tree forgets."""

    def __init__(self):
        super().__init__()
        self.prefixes = set()
        self.has_doctype = False

    def start_ns(self, name, uri):
        if name:
            self.prefixes.add((name, uri))

    def doctype(self, *_):
        self.has_doctype = True

    def read(self, source, encoding=None):
        """An `encoding` overrides the one that's declared."""
        root = ElementTree.fromstring(source, ElementTree.XMLParser(target=self, encoding=encoding))
        return Tree(flatten(root), [Prefix(name, uri) for name, uri in sorted(self.prefixes)])


class EntityCheck:
    """Refuses an unknown entity in an attribute, which Expat drops if part of the DTD is unread.

    It parses the file again with no handler for tags or ATTLISTs. Expat then passes those to
    `see_markup` as they're written, even from inside an entity.
    """

    def __init__(self):
        self.entities = dict.fromkeys(["amp", "lt", "gt", "apos", "quot"], "")
        self.in_doctype = self.in_attlist = False
        self.parser = parser = expat.ParserCreate("utf-8")
        parser.DefaultHandlerExpand = self.see_markup
        parser.EntityDeclHandler = self.declare
        parser.StartDoctypeDeclHandler = self.start_doctype
        parser.EndDoctypeDeclHandler = self.end_doctype
        parser.CharacterDataHandler = parser.CommentHandler = lambda _: None
        parser.ProcessingInstructionHandler = lambda *_: None

    def run(self, text):
        # In any other encoding, Expat would pass a long tag in pieces.
        utf8 = text.encode()
        try:
            self.parser.Parse(utf8, True)
        except expat.ExpatError as error:
            # Where Expat refuses a tag or a default itself, it doesn't name the entity.
            rest = utf8[self.parser.ErrorByteIndex :]
            if error.code == UNDEFINED_ENTITY and not rest.startswith(b"&"):
                self.check(rest.decode())
            raise
        finally:
            del self.parser  # Its handlers refer back here, which would keep its buffers alive.

    def start_doctype(self, *_):
        self.in_doctype = True

    def end_doctype(self):
        self.in_doctype = False

    def declare(self, name, is_parameter, value, *_):
        if not is_parameter and value is not None:
            self.entities[name] = value

    def see_markup(self, markup):
        """`markup` is a tag, or one word of the DTD."""
        if markup in ("<!ATTLIST", ">"):
            self.in_attlist = markup != ">"
        elif "&" in markup and (self.in_attlist or not self.in_doctype):
            self.check(markup)

    def check(self, markup):
        waiting = ENTITY_REFERENCE.findall(markup)[::-1]
        while waiting:
            name = waiting.pop()
            if name not in self.entities:
                line, column = self.parser.CurrentLineNumber, self.parser.CurrentColumnNumber
                raise NotXml(f"undefined entity &{name};: line {line}, column {column}")
            waiting += ENTITY_REFERENCE.findall(self.entities[name])[::-1]
            self.entities[name] = ""  # One look is enough, however often it's used.


def parse(contents):
    try:
        return read_tree(contents)
    except (ElementTree.ParseError, expat.ExpatError, LookupError, ValueError) as error:
        raise NotXml(str(error))


def encoding_of(contents):
    if contents.startswith((codecs.BOM_UTF16_BE, b"\0")):
        return "utf-16be"
    if contents.startswith(codecs.BOM_UTF16_LE) or contents[1:2] == b"\0":
        return "utf-16le"
    declared = DECLARED_ENCODING.match(contents)  # This doesn't match after a byte order mark.
    return declared[1].decode().lower() if declared else "utf-8"


def decoded(contents):
    return contents.decode(encoding_of(contents))


def decoded_if_needed(contents):
    """Expat takes any encoding that it doesn't know to have one byte for each character."""
    return contents if encoding_of(contents) in EXPAT_ENCODINGS else decoded(contents)


def read_tree(contents):
    builder = Builder()
    marked = "utf-8" if contents.startswith(codecs.BOM_UTF8) else None
    try:
        tree = builder.read(decoded_if_needed(contents), marked)
    except ElementTree.ParseError as error:
        if not builder.has_doctype or error.code != UNDEFINED_ENTITY:
            raise
        # ElementTree may not name the entity. It may also have imagined one, in a piece of a long
        # declaration, which it doesn't do once the file is decoded.
        EntityCheck().run(decoded(contents))
        return Builder().read(decoded(contents))
    if builder.has_doctype:
        EntityCheck().run(decoded(contents))
    return tree


def flatten(root):
    nodes = []
    waiting = [(None, root)]
    while waiting:
        parent, element = waiting.pop()
        text = element.text or ""
        if len(element):
            text += "".join([child.tail or "" for child in element])
            waiting += [(len(nodes), child) for child in reversed(element)]
        attributes = [Attribute(name, value) for name, value in element.items()]
        nodes.append(Node(parent, element.tag, attributes, text))
    return nodes
