// Why a report was refused. A report that's refused changes nothing.
pub type Problem =
  | out_of_range    // A number is too small or too large for what it stands for.
  | too_many_bytes  // A machine's total wouldn't fit in 64 bits.
  | unknown_machine
  | unknown_shard
  | machine_exists
  | unknown_step  // It was never ordered, or its outcome has been reported already.
  | step_running  // A step has to be finished first.
