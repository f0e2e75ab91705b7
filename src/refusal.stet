// Why the server ends a conversation early. The caller gets ERR, the reason's name and the detail.

pub type Reason =
  | bad       // A line is malformed or out of turn.
  | denied    // The token is wrong.
  | busy      // The caller should try again later.
  | conflict  // The listing can't be mirrored as it is.
  | large     // The listing is over the server's limits.
  | disk      // The server couldn't read or write its disk.

pub data Refusal { reason: Reason, detail: Text }

pub fn Refusal.line(self) -> Text { "ERR {@reason.name} {@detail}\n" }
