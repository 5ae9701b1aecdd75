"""Reads and writes recordings without the program's help, as src/frames.stet and std/bytes lay them out."""
import zlib

SIGNATURE = b"rewind 1\n"
OUTPUT_TAG = bytes.fromhex("822073d8c6c1ad36")  # An event of output is this, its bytes and its time.

# A number's first byte is its kind, plus either a small number or how many bytes a large one takes.
NUMBER, SIZE_OF_BYTES = 0x00, 0x40
MAX_SMALL = 23


def packed(kind, number):
    if number <= MAX_SMALL:
        return bytes([kind + number])
    size = (number.bit_length() + 7) // 8
    return bytes([kind + MAX_SMALL + size]) + number.to_bytes(size, "little")


def unpacked(kind, data):
    """The number that the data starts with, and the rest of it."""
    first = data[0] - kind
    if first <= MAX_SMALL:
        return first, data[1:]
    end = 1 + first - MAX_SMALL
    return int.from_bytes(data[1:end], "little"), data[end:]


def frame(body):
    start = len(body).to_bytes(4, "little") + body
    return start + zlib.crc32(start).to_bytes(4, "little")


def bodies_in(name):
    """The header, and then each event."""
    with open(name, "rb") as file:
        assert file.read(len(SIGNATURE)) == SIGNATURE
        while size := file.read(4):
            yield file.read(int.from_bytes(size, "little"))
            file.read(4)  # the checksum


def saved_output(name):
    """All the output in a recording."""
    pieces = []
    for body in bodies_in(name):
        if body.startswith(OUTPUT_TAG):
            size, rest = unpacked(SIZE_OF_BYTES, body.removeprefix(OUTPUT_TAG))
            pieces.append(rest[:size])
    return b"".join(pieces)


def replace_events(name, pieces):
    """Keeps a recording's header, and has it print one piece of output in each millisecond."""
    header, *_ = bodies_in(name)
    with open(name, "wb") as file:
        file.write(SIGNATURE + frame(header))
        for moment, piece in enumerate(pieces):
            file.write(frame(OUTPUT_TAG + packed(SIZE_OF_BYTES, len(piece)) + piece + packed(NUMBER, moment)))
