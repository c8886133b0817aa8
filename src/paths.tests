expect is_plain(each("/a", "/a/b", "/...", "/.a/..b/c.", "/-r", "/a b\n"))
expect not is_plain(each("", "/", "a/b", "-r", "//a", "/a//b", "/a/", "/./a", "/a/..", "/a\0b"))

expect TypedPath.of(each("", "/", "//", "/a//", "a", "/a/.", "/a/../", "/a//b")) is none
