// Reads a file's lines from the last to the first.
import io
import streams

// Returns false at the start of the file.
pub fn next_line(file: io.File, edit lines: streams.ReverseLineReader) -> Bool {
  lines.next((at, size) => file.read_exact(at, size)) catch e {
    match e {
      io.Error(reason) => fail reason
      streams.InputShrank(_) => fail file.error(:changed)
      streams.LineTooLong(_) => panic("lines have no limit")
    }
  }
}
