// Frames mark where each record in a file ends, so that a reader can tell a whole record from one
// that a crash cut short. A frame is:
//
//     the body's size (4 bytes) | the body | the CRC-32 of the size and the body (4 bytes)
//
// Numbers are little-endian. The checksum covers the size, so that the zeros which a power cut can
// leave at the end of a file don't read as empty frames.
import crc

// How many bytes a frame adds to its body.
pub const overhead = 8

pub fn wrap(body: [u8]) -> List<u8> {
  require body.size <= u32.max_value()

  claim is_frame(result) and body_of(result) == body

  var frame = List<u8>()
  frame.put_le32(u32(body.size))
  frame.extend(body)
  frame.put_le32(crc.crc32(0, frame))
  frame
}

// Returns the bodies of a file's frames, up to the first that is incomplete or damaged.
pub fn split(file: [u8]) -> List<[u8]> {
  claim never panics
  claim result == bodies_in(file)

  var bodies = List<[u8]>(), rest = file
  while first_body(rest) is some(body) {
    invariant bodies + bodies_in(rest) == bodies_in(file)

    bodies.push(body)
    rest = rest[body.size + overhead..]
  }

  bodies
}

// Whether a whole frame starts anywhere in these bytes. It looks from the end, where what might be
// a frame is short, and so is quick to check.
pub fn has_whole_frame(bytes: [u8]) -> Bool {
  for start in reverse 0..bytes.size {
    if first_body(bytes[start..]) is not none { return true }
  }

  false
}

fn first_body(bytes: [u8]) -> [u8]? {
  claim never panics
  claim match result {
    some(body) =>
      first_frame_size(bytes) == body.size + overhead and body == bytes[4..4 + body.size]
    none => first_frame_size(bytes) == 0
  }

  end = 4 + Int(try bytes.le32(0))
  checksum = try bytes.le32(end)
  if checksum != crc.crc32(0, bytes[..end]) { return none }
  bytes[4..end]
}

pub spec fn is_frame(bytes: [u8]) -> Bool {
  end = bytes.size - 4
  bytes.size >= overhead
    and bytes.le32(0) is some(size)
    and size == bytes.size - overhead
    and bytes.le32(end) is some(checksum)
    and checksum == crc.crc32_of(0, bytes[..end])
}

pub spec fn body_of(frame: [u8]) -> [u8] {
  if frame.size >= overhead { frame[4..frame.size - 4] } else { [] }
}

// The size of the frame that the bytes start with, or 0 if they don't start with one.
spec fn first_frame_size(bytes: [u8]) -> Int {
  claim result == 0 or overhead <= result <= bytes.size

  body_size = bytes.le32(0) else return 0
  size = Int(body_size) + overhead
  if size <= bytes.size and is_frame(bytes[..size]) { size } else { 0 }
}

pub spec fn bodies_in(file: [u8]) -> [[u8]] {
  claim result.sum(body => body.size + overhead) <= file.size
  decreases file.size

  size = first_frame_size(file)
  if size == 0 { [] } else { [body_of(file[..size])] + bodies_in(file[size..]) }
}

// The first `size` bytes of a file that the frames were written to, one after another.
pub spec fn cut_file(frames: [[u8]], size: Int) -> [u8] {
  first = frames.first() else return []
  if size < first.size { return first[..max(size, 0)] }
  first + cut_file(frames[1..], size - first.size)
}

// The bodies of the frames that were written in full within those bytes.
pub spec fn complete_bodies(frames: [[u8]], size: Int) -> [[u8]] {
  claim result.size <= frames.size
  claim every i in 0..result.size { result[i] == body_of(frames[i]) }

  first = frames.first() else return []
  if size < first.size { return [] }
  [body_of(first)] + complete_bodies(frames[1..], size - first.size)
}

// Wherever a file is cut, `split` gives every complete frame's body, in order, and nothing else.
pub proof fn a_cut_loses_only_the_torn_frame(frames: [[u8]], size: Int) {
  require every frame in frames { is_frame(frame) }

  claim bodies_in(cut_file(frames, size)) == complete_bodies(frames, size)

  if frames.first() is some(first) and first.size <= size {
    a_cut_loses_only_the_torn_frame(frames[1..], size - first.size)
  }
}
