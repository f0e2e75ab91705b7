// Why the server ends a conversation early. The caller gets ERR, the reason's name and the detail.

pub type Reason =
  | bad        // A line is malformed or out of turn.
  | denied     // The token is wrong.
  | busy       // The caller should try again later.
  | protected  // The listing has a file where a protected path needs a folder.
  | conflict   // The listing says two things about one path.
  | large      // The listing is over the server's limits.
  | missing    // The listing has content that the server lacks.
  | unstable   // Someone else is changing the folder.
  | disk       // The server couldn't read or write its disk.

pub data Refusal { reason: Reason, detail: Text }

pub fn Refusal.line(self) -> Text { "ERR {@reason.name} {@detail}\n" }
