import ../helpers { touches }

test "a quoted name is taken whole, wherever a name may stand" {
  lines = [
    "wrote '/data/my file.txt'",
    `msg="wrote \"/data/my file.txt\" again"`,
    `msg="saved '/data/my file.txt'" user=ann`,
    `{"op":"put","to":"/data/my file.txt"}`,
    "'/data/my file.txt' wasn't written",
  ]
  for line in lines { expect touches(line) == ["write /data/my file.txt"] }
  expect touches("wrote 'bob's reading list' again") == ["write bob's reading list"]
  expect touches(`insert table="order items"`) == ["write table order items"]
  expect touches(`checked account="Ann Lee"`, ["account="]) == ["read account Ann Lee"]
  expect touches("wrote '/data/out/'") == touches("wrote /data/out/")
}

test "a quoted sentence is still read word by word" {
  lines = [
    `msg="wrote /data/a.txt"`,
    `{"message":"/data/a.txt is written.","by":"x"}`,
    `"PUT /data/a.txt HTTP/1.1" 200`,
    `write failed "no room for /data/a.txt"`,
    `op=write note="/data/a.txt is full"`,
    "couldn't write /data/a.txt, as it's full",
  ]
  for line in lines { expect touches(line) == ["write /data/a.txt"] }
}

const path_starts: List<Text> = ["/data/", "./", "https://shop.test/", "out/", "2027-01-08/", ""]

const path_endings: List<Text> = [".csv", "/a.csv", "/a.bin", "?id=7", "?q=a+b&page=2", ""]

const path_parts: List<Text> = [
  "a", "17", "a-1", "day=1/b", "my%20file", "a+b", "c++", "r&d", "copy(1)", "[id]", "\{id}", "a@b",
  "a_b", "é", "2027-01-08", "09:15:02", "$HOME", "a~1",
]

// What may stand around a path in a line, with % for the path.
const path_settings: List<Text> = [
  "%", "%.", "%, at last", "%?", "% (5 bytes)", "(%)", "[%]", "file=% n=5", "to: %;", "'%'",
]

test "a path or a URL is one name, whatever is in it or around it" (
  start: u8,
  parts: [u8; 2],
  ending: u8,
  setting: u8,
) {
  middle = parts.map(pick => path_parts[Int(pick) % path_parts.size]).join("/")
  first = path_starts[Int(start) % path_starts.size]

  // A path with no root is known only by its ending. In "day=1/a.csv", day would be a field.
  path = if is_rooted("{first}a") {
    "{first}{middle}/z{path_endings[Int(ending) % path_endings.size]}"
  } else {
    "{first}z+1/{middle}.csv"
  }

  line = "saved {path_settings[Int(setting) % path_settings.size].replace("%", path)}"
  wholes: List<Text> = if path.cut('?') is (url, some(_)) { ["write part of {url}"] } else { [] }
  expect (line, touches(line)) == (line, ["write {path}"] + wholes)
}

test "a path ends where a value, a remark or the next item begins" {
  for rest in ["=5", ",512", "(512 bytes)", "(512)", "[ok]", "!", ";done", "|ok"] {
    expect (rest, touches("saved /config/a{rest}")) == (rest, ["write /config/a"])
  }

  expect touches("saved /users/[id]") == ["write /users/[id]"]
  expect touches("saved /data/day=mon.csv") == ["write /data/day=mon.csv"]
  expect touches("saved send(https://shop.test/a).then") == ["write https://shop.test/a"]
  expect touches("saved /in/a=/out/b") == ["write /in/a", "write /out/b"]
  expect touches("saved /data/a.bin:4096") == ["write /data/a.bin:4096"]
  expect touches("cache.put(a.txt)") == ["write a.txt"]
  expect touches("wrote ledger 5ms/op") == ["write ledger"]
}

const roots: List<Text> = ["/", "/Users/ann.lee/", "~/", "../", "C:\\", "C:\\\\Users\\\\"]

const folders: List<Text> = [
  "a",
  "Program Files",
  "Application Support",
  "my files",
  ".old files",
  "v1.2 beta",
  "Team A",
  "a b",
  "Mes Études",
  "17 b-2",
  "old copy(1)",
  "old http",
  "new v1.2",
  "C++ Projects",
  "copy(2) final",
]

test "a path with spaces in its folders' names is the same with quotes or without" (
  root: u8,
  picks: [u8; 3],
  file: u8,
  setting: u8,
) {
  start = roots[Int(root) % roots.size]
  slash = if start.has('/') { "/" } else if start.contains("\\\\") { "\\\\" } else { "\\" }
  names = picks.map(pick => folders[Int(pick) % folders.size]).join(slash)
  path = "{start}{names}{slash}{["a.json", "b.bin", "c"][Int(file) % 3]}"
  line = "saved {path_settings[Int(setting) % path_settings.size].replace("%", path)}"
  expect (line, touches(line)) == (line, ["write {path}"])
  expect touches("saved {start}my files{slash}") == ["write {start}my files"]
}

test "a path ends at any other space" {
  path = each("/data/a", "/data/my files/a")
  rests = [
    " b", " b c/d", "  b/c", "\tb/c", " 3/5", " _b/c", " →/c", " b\\c", ", b/c", ": b/c", ". B/c",
    " (b/c)", " 'b/c'", " /b/c", " to=/b/c", " type=text/html", " https://shop.test/b", " HTTP/1.1",
    " HTTP/2", " http/1.0", " SIP/2.0/UDP", " TCP/IP", " ICAP/1.0",
  ]
  for rest in rests {
    expect (rest, touches("saved {path}{rest}")[0]) == (rest, "write {path}")
  }
}

test "a path with a file's ending, a URL and a quoted path each end at a space" {
  for path in [
    "/data/a.json", "/data/a.bin", "/a/b.log.1", "/a/b.7z", "https://shop.test/a", "/a/b?c=d",
  ] {
    expect touches("saved {path} out/b")[0] == "write {path}"
  }

  expect touches("saved '/data/a' out/b") == ["write /data/a"]
  expect touches("read/write out/a.json") == ["unknown out/a.json"]
  expect touches(`msg="saved C:\\a again\" now"`) == [`write C:\\a`]
}

test "braces that aren't inside a key are still a record's or a value's" {
  for rest in [`{total=5}`, `{total:5}`, `:{"a":1}`, `:{a b}`, ` {17} left`, `:{}`] {
    expect (rest, touches("wrote ledger{rest}")[0].contains("\{")) == (rest, false)
  }

  expect touches(`sent count:{5}`) == [] and touches(`saved to:{/tmp/a}`) == ["write /tmp/a"]
  expect touches(`GET user:{17}:name`) == [`read user:{17}:name`]
}
