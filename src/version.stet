// Tells the versions of an image apart. One rule judges every answer, within a run and between
// runs.
import bytes { Bytes }
import web

// The header by which a change to the image can be noticed. An ETag needn't be UTF-8.
pub data Version { name: Text, value: List<u8> }

pub Version is Bytes {
  version = 2
  fn upgrade(take old: VersionV1) -> Version {
    Version { name: old.name, value: copy old.value.bytes }
  }
}

// A version as earlier records have it.
data VersionV1 { name: Text, value: Text }
pub VersionV1 is Bytes

// The headers of one answer that could serve as the version, with the best first.
pub data Sighting { versions: List<Version>, is_from_head: Bool = false }

pub fn sighting_in(response: web.Response, is_from_head: Bool = false) -> Sighting {
  versions = ["etag", "last-modified"].filter_map(name => Version {
    name,
    value: try response.headers.bytes(name),
  })

  Sighting { versions, is_from_head }
}

pub fn Sighting.best(self) -> Version? { @versions.first() }

pub data Changed {}

// Returns the version to hold later answers to, given the one that was known before this answer.
pub fn Sighting.version_after(self, known: Version?) -> Version? fails Changed {
  // An answer's bytes may be restored, so it has to show the known version.
  claim if succeeds and not @is_from_head and known is some(earlier) { @versions.has(earlier) }

  earlier = known else return @best()
  if @versions.has(earlier) { return @best() }

  // A store may leave a header out for a HEAD. Only a range can show a change then.
  if @is_from_head and not @versions.any(seen => seen.name == earlier.name) { return known }
  fail Changed {}
}

// The version that a run's ranges are held to, which all of its connections share.
pub shared port KnownVersion = VersionKeeper { admit, current }
pub data VersionKeeper { known: Version? }

pub fn VersionKeeper.current(self) -> Version? { @known }

pub fn VersionKeeper.admit(edit self, sighting: Sighting) fails Changed {
  @known = sighting.version_after(@known)
}
