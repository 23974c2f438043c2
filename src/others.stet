// Resources of kinds that a file can't declare. All that matters is what they may refer to.
import json

// It isn't a Resource, so no step of a plan can be about one.
pub data Other {
  id: Text,
  name: Text,
  kind: Text,
  // Every string value in its config. It refers to any resource whose id or address is here.
  strings: Set<Text>,
}

pub fn Other.label(self) -> Text { "{@kind} {@name} ({@id})" }

// This scans the text, since a parsed document has a limit on its depth and can't repeat a key.
pub fn strings_in(value: json.RawJson) -> Set<Text> {
  text = value.text()
  var found = Set<Text>(), at = 0
  while text[at..].find('"') is some(offset) {
    start = at + offset
    at = end_of_string(text, start)
    is_key = text[at..].trim_start().starts_with(":")
    if not is_key {
      found.add(json.unquote(text[start..at]) else panic("a RawJson is valid"))
    }
  }

  found
}

// The position after the quote that closes the one at `start`.
fn end_of_string(text: Str, start: Int) -> Int {
  var at = start + 1
  while text[at] != '"' {
    at += if text[at] == '\\' { 2 } else { 1 }
  }

  at + 1
}
