import system { FakeLog, FakeStdout }

test "the laptop gets its old kernel back" {
  var stdout = FakeStdout.new()
  code = with Console = edit stdout, Log = FakeLog.new() { main() }
  expect code == 0
  expect stdout.out.utf8_lossy().lines() == [
    "#kernel-v1+settings+photos..................  before the update",
    "*kernel-v1+settings+photos...............*##  checkpoint taken",
    "*KERNEL_V2+settings+photos......kernel-v1*##  a new image: only the old kernel needs hiding",
    "*KERNEL_V2+settings+photoskern..LOGSel-v1*##  part of it makes way for a new file",
    "*KERNEL_V2+settings+photoskern..LOGSel-v1*##  refused: 6 blocks needed, 2 left",
    "*KERNEL_V2+settings+PHOTOSkernphoto*el-v1s##  it fits once the file's 4 blocks are discarded",
    "#kernel-v1+settings+photoskernphoto*el-v1s##  rolled back after a power cut",
  ]
}
