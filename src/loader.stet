// Reaches the C module in legacy/, which runs in a sandbox. loader.c answers the port.

import glue
import grants

// A table that the C module keeps open until this handle is dropped.
pub foreign type Table

// An entry's fields as they were stored, before anything has judged whether they agree. `number`
// is its place in the table, counting from 1.
pub data Record { number: u32, path: List<u8>, version: u8, root_owner: u32?, mask: u64 }

// A record that was refused. Its mask and owner have no known meaning, so they never leave C.
pub data UnknownVersion { number: u32, path: List<u8>, version: u8 }
  where not is_known_version(version)

pub fn is_known_version(version: u8) -> Bool { version is 1 | 2 }

pub port Loader {
  Table.open(folder: grants.Readable, name: Str) -> Table fails glue.LibraryError
  Table.count(self) readonly -> u32

  // Returns the numbers of the records that have exactly this path, in order.
  Table.find(self, path: [u8]) readonly -> List<u32>
    guarded claim every at in 1..result.size { result[at - 1] < result[at] }

  // The glue fails with UnknownVersion so that the other records can still be read. If it ever let
  // one through, the guard would stop the program before any code saw the record.
  Table.record(self, number: u32) readonly -> Record fails UnknownVersion
    guarded claim if succeeds { is_known_version(result.version) and result.number == number }
}
