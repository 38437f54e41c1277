// How a command ends, unless it's refused or a file operation fails.
pub table Outcome | exit_code: u8 {
  done            | 0
  rejected        | 1  // The new release was rejected, and isn't live.
  unhealthy       | 3  // The live release has to be looked at.
}
