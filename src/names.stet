pub type FileName = Text
  where is_file_name(it),
    "must be 1 to 200 bytes, with no slash or control character, and not . or .."

// A name has to work as one part of a URL's path, and as the name of a download.
fn is_file_name(name: Str) -> Bool {
  1 <= name.size <= 200
    and name != "."
    and name != ".."
    and name.bytes.all(byte => byte >= ' ' and byte != 127 and byte != '/' and byte != '\\')
}

test is_file_name {
  "panel 7 (säkringar).dxf" => true
  "a".repeat(200)           => true
  "a".repeat(201)           => false
  ""                        => false
  ".."                      => false
  "hut/panel.dxf"           => false
  "panel\n.dxf"             => false
}
