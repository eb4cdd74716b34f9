// Which kinds of file are to be surveyed.
import ./catalog

pub type Selection {
  pub readonly named: Set<Text> = Set(),  // in the order named, and empty without --only
}

pub fn Selection.everything() -> Selection { Selection {} }

// Reads the lists that follow each --only. Returns none if one of their names can't be a kind.
pub fn parse(lists: [Text]) -> Selection? {
  // Every kind is selected exactly when there's no --only.
  claim if lists.is_empty() { result is not none }
  claim if result is some(only) { only.named.is_empty() == lists.is_empty() }

  var named = Set<Text>()
  for list in lists {
    for name in list.split(',') {
      extension = name.trim_prefix(".")
      if extension.is_empty() or extension.has('.') or extension.has('/') { return none }
      named.add(catalog.kind_of_extension(extension))
    }
  }

  Selection { named }
}

pub fn Selection.includes(self, kind: Str) -> Bool {
  claim result == (@named.is_empty() or any name in @named { name == kind })

  @named.is_empty() or @named.has(kind)
}
