// How failures are put to the user.
import io

// This ends the program with its message.
pub data Failure { message: LogLine }

// Says why a file wasn't written, for a warning or a notice.
pub fn reason_text(error: io.Error) -> Text {
  if error.reason is :busy { "another run is busy with the file." } else { "{error.unquoted()}" }
}
