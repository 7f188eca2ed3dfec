// When the pages in memory should be saved and dropped.

pub const default_budget = 64 << 20

// Estimates how full the cache is, from the bytes that have passed through it.
pub type Meter {
  budget: Size,
  spent: Size = 0,          // the bytes of the pages read and steps taken since it was emptied
  largest_read: Size = 0,   // the largest of those pages
  saved_backlog: Size = 0,  // the bytes of backlog in this run's last checkpoint
}

pub fn Meter.new(budget: Size) -> Meter { Meter { budget } }

pub fn Meter.is_full(self) -> Bool { @spent > @allowance() }

// One page may be larger than the whole budget, and would then be dropped at every step. And each
// checkpoint saves the whole backlog, so they have to be further apart while that's large.
fn Meter.allowance(self) -> Int { @budget + @largest_read + @saved_backlog }

pub fn Meter.note_read(edit self, page_size: Size) {
  @spent += page_size
  @largest_read = max(@largest_read, page_size)
}

pub fn Meter.note_step(edit self, step_size: Size) { @spent += step_size }

pub fn Meter.note_checkpoint(edit self, backlog_size: Size) { @saved_backlog = backlog_size }

pub fn Meter.note_emptied(edit self) {
  @spent = 0
  @largest_read = 0
}
