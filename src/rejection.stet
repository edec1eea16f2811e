// Why a request was refused. The app gets "ERR" and the case's name, and nothing changes.
pub type Rejection =
  | no_pipe  // The drawing has no such pipe.
  | no_call  // There's no such call, or it's finished.
  | no_order  // There's no such order, or it has been answered.
  | no_plan  // The call is blocked, or has ended.
  | not_yours  // The call belongs to another plumber.
  | duplicate  // This plumber already has a repair under way on that pipe.
  | too_many  // This plumber has too many open calls.
  | not_stuck  // The valve isn't recorded as stuck.
  | not_jammed  // The valve isn't recorded as jammed.
  | not_closed  // DRY doesn't count the valve as closed.
  | was_closed  // A valve that was to be reopened can't be stuck open.
  | not_reopening  // Only a valve that was to be reopened can be jammed.
  | not_pending  // The call isn't waiting for that valve to be closed.
  | no_way_round  // The pipe can't be isolated without that valve, or one that was avoided earlier.
  | different  // There's a drawing already, and it isn't this one.
  | outdated  // There's no drawing, or it doesn't have that number.
  | busy  // A call is open, so the pipework can't change, or it isn't done with the valve.
  | missing_valve  // The new drawing lacks a valve that's stuck or jammed.
