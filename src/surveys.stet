// What a survey found on one day. Who uses the data is worked out later, from these facts.
import time { Date }
import ./markers { Marker }

pub type ByteCount = Int where it >= 0

// A file that has hard links, or that a symbolic link leads to, and so may have other users than
// the rest of its folder.
pub data LinkedFile { inode: Int, names: List<Text>, bytes: ByteCount } where names.size > 0

// The names of files, the keys of the maps and the targets of links are all places.
pub data Survey {
  date: Date,
  root: Text,                             // the full path of the folder that was surveyed
  markers: Map<Text, Marker> = Map(),     // by the folder that each is in
  links: Map<Text, Text> = Map(),         // where each symbolic link ends up
  folders: Map<Text, ByteCount> = Map(),  // the files directly in each, apart from linked ones
  linked_files: List<LinkedFile> = [],
}
