import codec
import system { FakeDisk }

with Fs, Disk, FileInfo, FileControl = FakeDisk.new()

const sample = Record {
  address: "http://store/image",
  image_size: 100,
  version: Version { name: "etag", value: `"v1"` },
  restored: ByteSet.of([ByteRange { start: 0, end: 10 }, ByteRange { start: 90, end: 100 }]),
}

test "a record is read from beside its target" {
  expect beside("images/out").load() is none
  Fs.files["images/out.resume"] = encode(sample)
  expect beside("images/out").load() == sample
}

test "a record's version reads back byte for byte" (value: List<u8>) {
  saved = Record { ..sample, version: Version { name: "etag", value } }
  expect decode(encode(saved)) == saved
}

test "a record's bytes stay the same from one release to the next" {
  contents = codec.from_hex(
    "726573746f7265207265636f72640a8439051468de87e6e8581c687474703a2f2f3132372e302e302e313a33"
      + "383730312f696d616765a202241ff461190040001900a01900901b00000001830000df309491024465746167"
      + "4622636166e922966fe657"
  ) else panic("it's hex")
  saved = Record {
    address: "http://127.0.0.1:38701/image",
    image_size: 16 << 20,
    version: Version { name: "etag", value: concat([`"caf`, [0xe9], `"`]) },
    restored: ByteSet.of([
      ByteRange { start: 0, end: 16384 },
      ByteRange { start: 36864, end: 40960 },
    ]),
  }

  expect decode(contents) == saved and encode(saved) == contents
}

test "a record that was saved when a version had to be text is still read" {
  contents = codec.from_hex(
    "726573746f7265207265636f72640a8439051468de87e6e85818687474703a2f2f3132372e302e302e313a3138"
      + "3736352f69a102241ff461190040001a00001082df309491446574616744227631225737ae6c"
  ) else panic("it's hex")
  expect decode(contents) == Record {
    address: "http://127.0.0.1:18765/i",
    image_size: 1 << 20,
    version: Version { name: "etag", value: `"v1"` },
    restored: ByteSet.of([ByteRange { start: 0, end: 16384 }]),
  }
}

test "a file that's damaged, cut short or added to isn't a record" {
  whole = encode(sample)
  for at in 0..whole.size {
    expect decode(whole[..at]) is none
    for bit in 0..8 {
      var damaged = copy whole
      damaged[at] ^= 1 << bit
      expect decode(damaged) is none
    }
  }

  expect decode(concat([whole, "\n"])) is none
}

test "a file that counts bytes past its image's end isn't a record" {
  expect decode(encode(Record { ..sample, image_size: 99 })) is none
}

test "a link isn't a record, even if it leads to one or to nothing" {
  Fs.files["other.resume"] = encode(sample)
  file_details.make_symlink(if each(true, false) { "other.resume" } else { "gone" }, "out.resume")
  expect beside("out").load() fails NotARecord { name: "out.resume" }
}
