// Progress goes to standard error, so that standard output has only what the checks print.
pub fn say(line: LogLine) { Log.line("flip: {line}") }
