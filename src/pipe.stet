// The pipe that's the recorder's standard input, and so the command's. Nothing here reads it.
import io

// Some shells, such as ksh, join a pipeline with sockets.
pub fn is_input_piped() -> Bool { io.stat("/dev/stdin")?.kind is some(:pipe | :socket) }
