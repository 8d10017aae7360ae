// Splits a file into lines, whichever system wrote it.

// A line ends with LF, CR LF or a bare CR.
pub fn split(file: Str) -> List<Str> {
  file.lines().flat_map(line => line.trim_end().split('\r').list())
}
