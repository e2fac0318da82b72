// Specialties are typed freely, so one may be spelled in several ways.
import unicode
import ../share/spelling { unspaced }
import ./profile { Specialty }

// Spellings that differ only in their capitals or their spacing have the same key.
pub fn key(name: Str) -> Text { unicode.name_key(unspaced(name)) }

pub fn includes(names: [Specialty], wanted: Str) -> Bool {
  wanted_key = key(wanted)
  names.any(name => key(name) == wanted_key)
}

// Keeps the first spelling of each specialty.
pub fn distinct(names: [Specialty]) -> List<Specialty> {
  claim result.size <= names.size

  var seen = Set<Text>(), kept = List<Specialty>()
  for name in names {
    if seen.has(key(name)) { continue }
    seen.add(key(name))
    kept.push(name)
  }

  kept
}

expect key(" Machine  Learning ") == key("machine learning")
expect key("C") != key("C++")
expect distinct(["Rust", "Go", "rust "]) == ["Rust", "Go"]
