"""The Python side of etree.stet."""
import codecs
import re
from xml.etree import ElementTree
from xml.parsers import expat

from stet import Attribute, Node, NotXml, Prefix, Tree

DECLARED_ENCODING = re.compile(rb"""<\?xml(?=\s)[^>]*\sencoding\s*=\s*["']([\w.-]+)""")
EXPAT_ENCODINGS = {"utf-8", "utf-16", "utf-16be", "utf-16le", "iso-8859-1", "us-ascii"}
ENTITY_REFERENCE = re.compile(r"&([^#&;]+);")
UNDEFINED_ENTITY = expat.errors.codes[expat.errors.XML_ERROR_UNDEFINED_ENTITY]


class Source:
    """A file's bytes and their encoding, which is decided here and nowhere else."""

    def __init__(self, contents):
        self.contents = contents
        self.override = None  # Expat is only told the encoding where it would choose another.
        if contents.startswith(codecs.BOM_UTF8):
            self.encoding = self.override = "utf-8"
        elif contents.startswith((codecs.BOM_UTF16_BE, b"\0")):
            self.encoding = "utf-16be"
        elif contents.startswith(codecs.BOM_UTF16_LE) or contents[1:2] == b"\0":
            self.encoding = "utf-16le"
        elif declared := DECLARED_ENCODING.match(contents):
            self.encoding = declared[1].decode().lower()
        else:
            self.encoding = "utf-8"

    def decoded(self):
        return self.contents.decode(self.encoding)

    def decoded_if_needed(self):
        """Expat takes any encoding that it doesn't know to have one byte for each character."""
        return self.contents if self.encoding in EXPAT_ENCODINGS else self.decoded()


class Builder(ElementTree.TreeBuilder):
    """Also keeps the namespace prefixes and whether there's a DOCTYPE, which a tree forgets."""

    def __init__(self):
        super().__init__()
        self.prefixes = set()
        self.has_doctype = False

    def start_ns(self, name, uri):
        if name:
            self.prefixes.add((name, uri))

    def doctype(self, *_):
        self.has_doctype = True

    def read(self, xml, encoding=None):
        """An `encoding` overrides the one that's declared."""
        root = ElementTree.fromstring(xml, ElementTree.XMLParser(target=self, encoding=encoding))
        return Tree(flatten(root), [Prefix(name, uri) for name, uri in sorted(self.prefixes)])


class EntityCheck:
    """Refuses an unknown entity in an attribute, which Expat drops if part of the DTD is unread.

    It parses the file again with no handler for tags or ATTLISTs. Expat then passes those to
    `see_markup` as they're written, even from inside an entity.
    """

    def __init__(self):
        self.entities = {}
        self.checked = {"amp", "lt", "gt", "apos", "quot"}  # These need no declaration.
        self.in_doctype = self.in_attlist = False
        self.parser = parser = expat.ParserCreate("utf-8")
        parser.DefaultHandlerExpand = self.see_markup
        parser.EntityDeclHandler = self.declare
        parser.StartDoctypeDeclHandler = self.start_doctype
        parser.EndDoctypeDeclHandler = self.end_doctype
        parser.CharacterDataHandler = parser.CommentHandler = lambda _: None
        parser.ProcessingInstructionHandler = lambda *_: None

    def run(self, text):
        # In any other encoding, Expat would pass a long tag in pieces.
        utf8 = text.encode()
        try:
            self.parser.Parse(utf8, True)
        except expat.ExpatError as error:
            # Where Expat refuses a tag or a default itself, it doesn't name the entity.
            rest = utf8[self.parser.ErrorByteIndex :]
            if error.code == UNDEFINED_ENTITY and not rest.startswith(b"&"):
                self.check(rest.decode())
            raise
        finally:
            del self.parser  # Its handlers refer back here, which would keep its buffers alive.

    def start_doctype(self, *_):
        self.in_doctype = True

    def end_doctype(self):
        self.in_doctype = False

    def declare(self, name, is_parameter, value, *_):
        if not is_parameter and value is not None:
            self.entities[name] = value

    def see_markup(self, markup):
        """`markup` is a tag, or one word of the DTD."""
        if markup in ("<!ATTLIST", ">"):
            self.in_attlist = markup != ">"
        elif "&" in markup and (self.in_attlist or not self.in_doctype):
            self.check(markup)

    def check(self, markup):
        waiting = ENTITY_REFERENCE.findall(markup)[::-1]
        while waiting:
            name = waiting.pop()
            if name in self.checked:
                continue  # One look is enough, however often it's used.
            if name not in self.entities:
                line, column = self.parser.CurrentLineNumber, self.parser.CurrentColumnNumber
                raise NotXml(f"undefined entity &{name};: line {line}, column {column}")
            self.checked.add(name)
            waiting += ENTITY_REFERENCE.findall(self.entities[name])[::-1]


def parse(contents):
    try:
        return read_tree(Source(contents))
    except (ElementTree.ParseError, expat.ExpatError, LookupError, ValueError) as error:
        raise NotXml(str(error))


def read_tree(source):
    """Parses a file once if it has no DOCTYPE, and otherwise a second time for its entities.

    There's a third time only if ElementTree refuses an entity that the second finds no fault with.
    """
    builder = Builder()
    try:
        tree = builder.read(source.decoded_if_needed(), source.override)
    except ElementTree.ParseError as error:
        if not builder.has_doctype or error.code != UNDEFINED_ENTITY:
            raise
        tree = None  # ElementTree may not name the entity, so the refusal is left to EntityCheck.

    if builder.has_doctype:
        EntityCheck().run(source.decoded())

    if tree is None:
        # ElementTree may have imagined the entity, in a piece of a long declaration. It doesn't do
        # that once the file is decoded.
        tree = Builder().read(source.decoded())
    return tree


def flatten(root):
    nodes = []
    waiting = [(None, root)]
    while waiting:
        parent, element = waiting.pop()
        text = element.text or ""
        if len(element):
            text += "".join([child.tail or "" for child in element])
            waiting += [(len(nodes), child) for child in reversed(element)]
        attributes = [Attribute(name, value) for name, value in element.items()]
        nodes.append(Node(parent, element.tag, attributes, text))
    return nodes
