// Compares what entries grant.

import ./entries { Entry }

pub data Grant { mask: u64, root_owner: u32? }

pub fn grant_of(entry: Entry) -> Grant {
  Grant { mask: entry.record.mask, root_owner: entry.record.root_owner }
}

spec fn do_agree(a: Entry, b: Entry) -> Bool {
  a.record.mask == b.record.mask and a.record.root_owner == b.record.root_owner
}

pub spec fn all_agree(own: [Entry]) -> Bool {
  every a in own {
    every b in own { do_agree(a, b) }
  }
}

// True if the entries that have this path, as the table spells it, don't all grant the same.
pub spec fn is_disputed(path: [u8], table: [Entry]) -> Bool {
  any a in table {
    any b in table {
      a.record.path == path and b.record.path == path and not do_agree(a, b)
    }
  }
}

pub fn disputed_paths(table: [Entry]) -> Set<List<u8>> {
  claim every path: List<u8> { result.has(path) == is_disputed(path, table) }

  var first_grants = Map<List<u8>, Grant>(), disputed = Set<List<u8>>()
  for done, entry in table {
    invariant every path: List<u8> { disputed.has(path) == is_disputed(path, table[..done]) }
    invariant every path, first in first_grants {
      any earlier in table[..done] { earlier.record.path == path and grant_of(earlier) == first }
    }

    invariant every earlier in table[..done] {
      first_grants.get(earlier.record.path) == grant_of(earlier)
        or disputed.has(earlier.record.path)
    }

    grant = grant_of(entry)
    if first_grants.get_or_insert(entry.record.path, grant) != grant {
      disputed.add(entry.record.path)
    }
  }

  disputed
}
