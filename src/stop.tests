// Ways to stop a writer partway, on the fake disk.
import io
import system { FakeDisk }
import ./log { Damaged }

with Fs, Disk, FileInfo, FileControl = FakeDisk.new()

pub type Stop = kill | failure | power_cut

// Runs `work`, and stops it when it has made this many changes to the disk. Returns whether it
// failed.
// - A failure is of just that write or sync.
// - The power stays off until `Disk.restart`.
// - A kill lets `work` go on to its end. `Disk.at_snapshot()` is the disk that it would have left.
pub fn Stop.after(self, changes: Int, work: fn() fails io.Error | Damaged) -> Bool {
  match self {
    :kill => Disk.snapshot_at = changes
    :failure => Fs.failing_changes = [changes]
    :power_cut => Disk.power_loss_after = changes
  }

  var has_failed = false
  work() catch io.Error(_) { has_failed = true }
  expect self != :kill or not has_failed
  if self == :failure { Fs.failing_changes = [] }
  has_failed
}

test "each way of stopping keeps a later change from the disk" {
  stop = each(Stop.all)
  io.save("file", "old")
  expect stop.after(0, () => io.save("file", "new")) == (stop != :kill)
  if stop == :power_cut { Disk.restart(0) }
  with Fs, Disk, FileInfo, FileControl = Disk.at_snapshot() { expect io.read_text("file") == "old" }
}
