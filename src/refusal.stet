// Why the server ends a conversation early. The caller gets ERR, the reason's name and the detail.
import cores
import tasks

pub type Reason =
  | bad        // A line is malformed or out of turn.
  | denied     // The token is wrong.
  | busy       // The caller should try again later.
  | protected  // The run would have to remove what leads to a protected path.
  | conflict   // The listing says two things about one path.
  | large      // The listing is over the server's limits.
  | loss       // The run would lose more files than the operator allows.
  | stale      // The run isn't the one that was previewed, or would lose more than that showed.
  | damaged    // Pieces keep failing their checksums.
  | mismatch   // The pieces of a file don't add up to what was listed.
  | unstable   // Someone else is changing the folder.
  | unlisted   // Only a run with no caller gets this, in the log. Its list would need another line.
  | disk       // The server couldn't read or write its disk.

pub data Refusal { reason: Reason, detail: Text }

pub fn Refusal.line(self) -> Text { "ERR {@reason.name} {@detail}\n" }

pub fn expected(what: Str) -> Refusal { Refusal { reason: :bad, detail: "expected {what}" } }

pub fn stopping() -> Refusal { Refusal { reason: :busy, detail: "the server is stopping" } }

pub fn stale() -> Refusal { Refusal { reason: :stale, detail: "preview again" } }

// Does long work on another thread, so that the server can still answer and shut down.
pub fn compute_or_stop<R: Copy + Owned, E: Copy>(
  work: pure fn() -> R fails E allowing tasks.Pauses,
) -> R {
  cores.compute(work) else fail stopping()
}
