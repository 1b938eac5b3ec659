// How much each way of naming a thread is trusted, since one line may have several.
import ../words/tokens { Span }

// These are in order, from the most trusted. A leading name is one that comes where the header
// ends, or a word later.
pub type Trust =
  | sure_name      // a leading name that's plainly no part of the message
  | field          // the line's own `thread=main`
  | likely_name    // a leading name that could be the start of the message
  | mention        // "thread 5", anywhere in the line
  | header_number  // the 4250 in "09:15:02 4250 INFO"
  | possible_name  // a leading name that's more like the start of the message

pub data Guess { span: Span, trust: Trust }
