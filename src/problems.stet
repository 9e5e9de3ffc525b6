// What's wrong with an input file. All of a file's mistakes are gathered, so that whoever mends it
// needn't run the program again for each one.

// A mistake in one line or row, from code that doesn't know which that is.
pub data Mistake { message: Text }

pub data Problems { messages: List<Text> }

pub fn refuse_any(messages: [Text]) {
  if not messages.is_empty() { fail Problems { messages } }
}
