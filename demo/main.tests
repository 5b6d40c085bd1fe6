import system { FakeLog, FakeStdout }

// The hashes are written out, so this also fails if they ever depend on the process or the machine.
const expected = """
  A good run:
    meeting 0: layout c21b051875985766, refused [0, 0, 0, 110], spare [15, 15, 15, 54]
    meeting 1: layout 903eedcc642100fe, refused [0, 0, 0, 0], spare [11, 11, 11, 50]
      worker 0 last read: message 1793 of round 0, from worker 3
    meeting 2: layout bd55c094c0bd2395, refused [0, 0, 0, 0], spare [12, 12, 12, 50]
      worker 0 last read: message 1799 of round 1, from worker 3
    meeting 3: layout a43c91b12e2f18e6, refused [0, 0, 0, 0], spare [9, 9, 9, 48]
      worker 0 last read: message 1799 of round 2, from worker 3
  A run with a double free:
    meeting 0: layout c21b051875985766, refused [0, 0, 0, 110], spare [15, 15, 15, 54]
    meeting 1: layout 903eedcc642100fe, refused [0, 0, 0, 0], spare [11, 11, 11, 50]
      worker 0 last read: message 1793 of round 0, from worker 3
    task 2 freed offset 3030784, where no live block starts
    meeting 2: layout bd55c094c0bd2395, refused [0, 0, 0, 0], spare [12, 12, 12, 50]
      worker 0 last read: message 1799 of round 1, from worker 3
    meeting 3: layout a43c91b12e2f18e6, refused [0, 0, 0, 0], spare [9, 9, 9, 48]
      worker 0 last read: message 1799 of round 2, from worker 3
  They first differ at meeting 2, in tasks [2].
  """

test "the double free is traced to its task and meeting" {
  var stdout = FakeStdout.new()
  code = with Console = edit stdout, Log = FakeLog.new() { main() }
  expect code == 0
  expect stdout.out.utf8_lossy() == "{expected}\n"
}
