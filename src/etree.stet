// Parses XML with Python's xml.etree.ElementTree. etree.py answers the port.

// A name in a namespace is written as ElementTree writes it: {uri}local.
pub data Attribute { name: Text, value: Text }

// One element. `parent` is the parent's index among the nodes, and `text` is all the text that's
// directly inside the element, whether before, between or after its children.
pub data Node { parent: Size?, name: Text, attributes: List<Attribute>, text: Text }

// A declaration such as xmlns:name="uri".
pub data Prefix { name: Text, uri: Text }

Prefix is Ordered

// The nodes are in document order. The list is flat, so that any depth is safe.
pub data Tree { nodes: List<Node>, prefixes: List<Prefix> }

pub data NotXml { reason: Text }

pub port Xml {
  parse(contents: [u8]) readonly -> Tree fails NotXml
}
