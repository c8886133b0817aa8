// Says which paths are plain, and which are at or below another. Paths are compared byte for byte.

import system

pub spec fn has_plain_form(path: [u8]) -> Bool {
  path.first() == '/'
    and not path.has(0)
    and every part in path[1..].parts('/') { part != "" and part != "." and part != ".." }
}

// A plain path can't be taken for an option, and isn't another spelling of some other plain path.
pub fn is_plain(path: [u8]) -> Bool {
  claim result == has_plain_form(path)

  below_root = path.strip_prefix("/") else return false
  not path.has(0) and below_root.split('/').all(part => part != "" and part != "." and part != "..")
}

// A path from the command line, which stands for itself and all that's below it. It's plain, apart
// from one slash at its end.
pub type TypedPath = Text
  where is_plain(top_of(it)), "must start with /, and have no part that's empty, . or .."

// Returns the highest path that `typed` covers, which is its bytes without a slash at the end.
pub fn top_of(typed: Str) -> List<u8> {
  claim if system.raw_name_bytes(typed).last() == '/' {
    result + "/" == system.raw_name_bytes(typed)
  } else {
    result == system.raw_name_bytes(typed)
  }

  bytes = system.raw_name_bytes(typed)
  bytes.strip_suffix("/") else bytes
}

pub spec fn is_at_or_below(path: [u8], top: [u8]) -> Bool {
  top.size <= path.size
    and path[..top.size] == top
    and (path.size == top.size or path[top.size] == '/')
}

pub spec fn covers(typed: TypedPath, path: [u8]) -> Bool { is_at_or_below(path, top_of(typed)) }

// Finds the tops that a path is at or below. A shell pattern can give thousands, which is too many
// to try on each entry. So a path is cut at each size that a top has, and those cuts are looked up.
pub type TopFinder { pub readonly tops: Set<List<u8>>, sizes: Set<Size> }
  claim every top in @tops { @sizes.has(top.size) }

pub fn TopFinder.new(given: [TypedPath]) -> TopFinder {
  claim every top: List<u8> {
    result.tops.has(top) == any typed in given { top_of(typed) == top }
  }

  var finder = TopFinder { tops: Set(), sizes: Set() }
  for typed in given {
    top = top_of(typed)
    finder.sizes.add(top.size)
    finder.tops.add(top)
  }

  finder
}

pub fn TopFinder.tops_covering(self, path: [u8]) -> List<List<u8>> {
  claim every top: List<u8> {
    result.has(top) == (@tops.has(top) and is_at_or_below(path, top))
  }

  var found = List<List<u8>>()
  for size in @sizes {
    invariant every top: List<u8> {
      found.has(top) == (@tops.has(top) and is_at_or_below(path, top) and not _rest.has(top.size))
    }

    ends_part = size == path.size or path.get(size) == '/'
    if ends_part and @tops.has(path[..size]) { found.push(path[..size]) }
  }

  found
}
