// Long work shares its core with other connections, and is given up if its own task is canceled.
import tasks

pub data Canceled {}

pub fn let_others_run() fails Canceled {
  if not tasks.yield_now() { fail Canceled {} }
}
