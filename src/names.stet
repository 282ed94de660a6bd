// Spells names for people. Inside the program a name is {uri}local, as in ElementTree. In a schema
// and in messages it's prefix:local, or just local for an element in the default namespace.
import ./elements { is_attribute }
import ./etree { Prefix }

const xml_namespace = "http://www.w3.org/XML/1998/namespace"

// `prefixes` has the prefix for each URI. The URI "" stands for no namespace.
pub data Namespaces { default_uri: Text = "", prefixes: Map<Text, Text> = Map() }

// `mark` is @ for an attribute.
data Parts { mark: Str, uri: Str, local: Str }

fn parts_of(name: Str) -> Parts {
  mark = if is_attribute(name) { "@" } else { "" }
  match name.trim_prefix("@").cut_last('}') {
    (uri, some(local)) => Parts { mark, uri: uri.trim_prefix(`{`), local }
    (local, none) => Parts { mark, uri: "", local }
  }
}

// A name without its namespace, such as total or @unit.
pub fn bare_name(name: Str) -> Text {
  parts = parts_of(name)
  parts.mark + parts.local
}

// As in XML, the default namespace doesn't apply to attributes.
fn Namespaces.implied_uri(self, mark: Str) -> Str {
  if mark.is_empty() { @default_uri } else { "" }
}

// Makes the root's namespace the default, and gives a prefix to each other one that `names` use.
// That's one that the samples declared, if it's free.
pub fn Namespaces.choose(root: Str, names: [Text], declared: [Prefix]) -> Namespaces {
  var chosen = Namespaces { default_uri: parts_of(root).uri }, uris = Set<Text>()
  for name in names {
    parts = parts_of(name)
    if parts.uri != chosen.implied_uri(parts.mark) and parts.uri != "" { uris.add(parts.uri) }
  }

  var wishes = Map<Text, Text>(), taken = Set<Text>(), next_number = 1
  wishes[xml_namespace] = "xml"
  for prefix in declared.sorted_by(prefix => prefix.name) {
    if not wishes.has(prefix.uri) { wishes[prefix.uri] = prefix.name }
  }

  for uri in uris.keys().sorted() {
    var prefix: Text = wishes.get(uri) else ""
    while prefix.is_empty() or taken.has(prefix) {
      prefix = "ns{next_number}"
      next_number += 1
    }

    taken.add(prefix)
    chosen.prefixes[uri] = prefix
  }

  chosen
}

// A namespace that has no prefix is written out, so {}a is an element in no namespace.
pub fn Namespaces.spell(self, name: Str) -> Text {
  Parts { mark, uri, local } = parts_of(name)
  if uri == @implied_uri(mark) { return "{mark}{local}" }
  if @prefixes.get(uri) is some(prefix) { return "{mark}{prefix}:{local}" }
  "{mark}\{{uri}}{local}"
}

// The reverse of `spell`. Returns none if the name is malformed, or its prefix isn't declared.
pub fn Namespaces.resolve(self, spelled: Str) -> Text? {
  mark = if is_attribute(spelled) { "@" } else { "" }
  name = spelled.trim_prefix("@")
  if name.strip_prefix(`{}`) is some(local) { return full_name(mark, "", local) }
  (prefix, some(local)) = name.cut(':') else return full_name(mark, @implied_uri(mark), name)
  for uri, declared in @prefixes {
    if declared == prefix { return full_name(mark, uri, local) }
  }

  none
}

const name_punctuation = ascii_set("-_.")

fn full_name(mark: Str, uri: Str, local: Str) -> Text? {
  is_name = local.bytes.all(
    byte => byte >= 128 or byte.is_letter() or byte.is_digit() or name_punctuation.has(byte)
  )
  if local.is_empty() or not is_name { return none }
  if uri.is_empty() { "{mark}{local}" } else { "{mark}\{{uri}}{local}" }
}
