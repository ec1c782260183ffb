// What the command prints, for the tests of more than one topic.
import server/scenarios { CommandResult }

pub fn refusal(message: Str) -> CommandResult {
  CommandResult { exit_code: 2, stderr: "typos: {message}\n" }
}

pub fn same_marks(later: Str, earlier: Str) -> Text {
  "typos: warning: {later} has the same marks as {earlier}\n"
}

pub const sheet_heading = "page,line,ruling,to_page,to_line,marked_by\n"

pub fn sheet_of(rows: Str) -> CommandResult {
  CommandResult { exit_code: 0, stdout: sheet_heading + rows }
}
