// Why a request was rejected. The client gets "ERR" and the case's name.
pub type Rejection =
  | unknown        // There's no such command.
  | args           // It has the wrong number of arguments.
  | bad            // An argument is malformed or out of range.
  | auth           // The caller hasn't signed in, or its token is wrong.
  | later          // Its address has tried too many wrong tokens.
  | busy           // The caller already has as many connections signed in as it may.
  | exists         // That name is in use for something different.
  | missing        // The caller has nothing by that name.
  | past           // The window has already ended, or would have by its new times.
  | begun          // The window's new times would leave out a hop that has begun.
  | withdrawn      // The window by that name was canceled.
  | full           // The node has reached one of its quotas.
  | undeliverable  // No route arrives by the deadline.
