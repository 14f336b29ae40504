// The ways that a command can fail. main.stet gives each its exit code.

// Each case holds the message for the user.
pub type Failure = undelivered(Text) | bad_input(Text) | output_failed(Text)
