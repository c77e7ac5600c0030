// Records how data travels: totals for the whole run, and the transfers of the current step.

// Enough to list a step that fills or drains a ring of Linux's usual 16 slots.
const max_listed = 16

pub type Method = copied | moved | shared

pub table Action     | method: Method {
  fill               | :copied  // into a new page
  fill_after_shared  | :copied  // the same, because the pipe's last page is shared
  fill_after_crowded | :copied  // the same, because the pipe's last page has too little room
  join               | :copied  // onto the end of a pipe's last page
  store              | :copied  // into a page that a file already has
  unshare            | :copied  // from a shared page to a new one, so that a file can change it
  copy_out           | :copied  // to a process
  move               | :moved
  share              | :shared
}

pub data Transfer { action: Action, page: Size, bytes: Size }

// Each is a number of bytes.
pub data Totals { copied: Int = 0, moved: Int = 0, shared: Int = 0 }

pub fn Totals.add_growth(edit self, before: Totals, after: Totals) {
  @copied += after.copied - before.copied
  @moved += after.moved - before.moved
  @shared += after.shared - before.shared
}

// A step's first transfers, and how many more it made.
pub data Transfers { listed: List<Transfer> = [], unlisted: Size = 0 }

pub type Ledger { pub readonly totals: Totals, pub readonly step: Transfers }

pub fn Ledger.new() -> Ledger { Ledger { totals: Totals {}, step: Transfers {} } }

pub fn Ledger.begin_step(edit self) {
  @step.listed.clear()
  @step.unlisted = 0
}

pub fn Ledger.record(edit self, action: Action, page: Size, bytes: Size) {
  match action.method {
    :copied => @totals.copied += bytes
    :moved => @totals.moved += bytes
    :shared => @totals.shared += bytes
  }

  if @step.listed.size < max_listed {
    @step.listed.push(Transfer { action, page, bytes })
  } else {
    @step.unlisted += 1
  }
}
