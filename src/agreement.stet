// Compares what entries grant. They agree if they have the same bits and the same root owner, and
// otherwise they disagree.

import ./entries { Entry }

pub data Grant { mask: u64, root_owner: u32? }

pub fn grant_of(entry: Entry) -> Grant {
  Grant { mask: entry.record.mask, root_owner: entry.record.root_owner }
}

pub spec fn agrees_with(entry: Entry, grant: Grant) -> Bool {
  entry.record.mask == grant.mask and entry.record.root_owner == grant.root_owner
}

pub spec fn all_agree(own: [Entry]) -> Bool {
  every a in own {
    every b in own {
      agrees_with(a, Grant { mask: b.record.mask, root_owner: b.record.root_owner })
    }
  }
}

// True if the entries that have this path, as the table spells it, don't all agree.
pub spec fn entries_disagree(path: [u8], table: [Entry]) -> Bool {
  not all_agree(table.filter(entry => entry.record.path == path))
}

pub fn disagreeing_paths(table: [Entry]) -> Set<List<u8>> {
  claim every path: List<u8> { result.has(path) == entries_disagree(path, table) }

  var first_grants = Map<List<u8>, Grant>(), disagreeing = Set<List<u8>>()
  for done, entry in table {
    invariant every path: List<u8> {
      disagreeing.has(path) == entries_disagree(path, table[..done])
    }

    invariant every path, first in first_grants {
      any earlier in table[..done] { earlier.record.path == path and grant_of(earlier) == first }
    }

    invariant every earlier in table[..done] {
      first_grants.get(earlier.record.path) == grant_of(earlier)
        or disagreeing.has(earlier.record.path)
    }

    grant = grant_of(entry)
    if first_grants.get_or_insert(entry.record.path, grant) != grant {
      disagreeing.add(entry.record.path)
    }
  }

  disagreeing
}
