// What a file may be called.
pub type FileName = Text
  where is_file_name(it),
    "must be 1 to 200 bytes, with no slash or control character, and not . or .."

// A name has to work as one part of a URL's path, and as the name of a download.
fn is_file_name(name: Str) -> Bool {
  1 <= name.size <= 200
    and name != "."
    and name != ".."
    and name.bytes.all(byte => byte >= ' ' and byte != 127 and byte != '/' and byte != '\\')
}

// A new revision's name is held to a little more than those that may already be stored.
pub type NewFileName = FileName
  where is_usable(it), "can't have a control character, or a . or .. that's set off by semicolons"

// The server refuses . and .. in a path, and counts a semicolon as a separator there.
fn is_usable(name: Str) -> Bool {
  not name.split(';').any(part => part is "." | "..")
    and not name.chars.any(char => 0x80 <= Int(char) <= 0x9f)
}

test is_file_name {
  "panel 7 (säkringar).dxf" => true
  "a".repeat(200)           => true
  "a".repeat(201)           => false
  ""                        => false
  ".."                      => false
  "hut/panel.dxf"           => false
  "panel\n.dxf"             => false
}
