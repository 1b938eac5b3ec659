// Finds a thread's name that leads a line: where the header ends, or after a logger's name, as in
// "09:15:02 - shop - Thread-1 - INFO". Those could also be the first words of a message, so each
// name comes with how much it's trusted.
import ../words/forms { is_inflected }
import ../words/levels { is_level }
import ../words/tokens { Token, closer_of, unbroken_end }
import ../words/verbs { is_verb }
import ../words/vocabulary
import ./fields { is_field_at }
import ./headers { has_time, header_end, numbered_thread }
import ./thread_names { bare_name, bracketed_name, is_set_off }
import ./trust { Guess, Trust }

// `at` is where the header ends.
pub fn leading_name(tokens: [Token], at: Int) -> Guess? {
  after_logger = name_after_logger(tokens, at)
  if after_logger?.trust == :sure_name { return after_logger }
  if bare_name(tokens, at) is some(span) { return Guess { span, trust: :sure_name } }
  second_word_in_brackets(tokens, at) else after_logger
}

// So many formats have the thread there that the first word may be anything, even a field or a
// verb. One with a dot in it, as in "09:15:02 com.shop.Till [main]", is surely no part of the
// message.
fn second_word_in_brackets(tokens: [Token], at: Int) -> Guess? {
  if not has_time(tokens[..at]) { return none }
  open = unbroken_end(tokens, at)
  has_brackets = tokens[at..open].any(token => token.text is ")" | "]" | "}")
  if tokens.get(open)?.text != "[" or has_brackets { return none }
  span = try bracketed_name(tokens, open)
  Guess { span, trust: if tokens[at + 1].text == "." { :sure_name } else { :likely_name } }
}

// Something like a thread's name, after something like a logger's. The logger ends at `gap`. With
// any brackets, the name runs from `start` up to `end`.
data Sighting {
  gap: Int,
  start: Int,
  end: Int,
  says_thread: Bool,  // as "Thread-1" and "MainThread" do
  is_usual: Bool,     // as those are, and "worker-1", "T2" and "main"
  is_apart: Bool,     // with a dash, a level or the like on both sides
}

pub fn name_after_logger(tokens: [Token], at: Int) -> Guess? {
  gap = try logger_end(tokens, at)
  start = gap + header_end(tokens[gap..])
  span = try (bracketed_name(tokens, start) else bare_name(tokens, start))
  end = closer_of(tokens, start).map(close => close + 1) else span.to
  says_thread = tokens[span.from..span.to].any(has_thread)
  sighting = Sighting {
    gap,
    start,
    end,
    says_thread,
    is_usual: says_thread or bare_name(tokens, span.from) is not none,
    is_apart: start > gap and is_set_off(tokens, end),
  }

  trust = try sighting.trust(tokens, at)

  // Any doubt is enough if the header has a number that could be the thread's.
  is_doubted = trust == :likely_name and numbered_thread(tokens[..at]) is not none
  Guess { span, trust: if is_doubted { :possible_name } else { trust } }
}

// This goes by what the word at `at` looks like: a thread's name, a message's start or a logger's.
fn Sighting.trust(self, tokens: [Token], at: Int) -> Trust? {
  if bare_name(tokens, at) is not none { return @trust_after_thread(tokens[at]) }
  if @is_apart and @is_usual { return :sure_name }
  if not has_time(tokens[..at]) { return none }
  is_message = @start == at + 1 and starts_message(tokens[at])
  if is_message { @trust_in_message(tokens) } else { @trust_after_logger(tokens) }
}

// A logger may be called "main" or "worker1". Otherwise the first name is the thread's.
fn Sighting.trust_after_thread(self, first: Token) -> Trust? {
  is_logger = not first.text.has('-') and not has_thread(first)
  if is_logger and @is_apart and @says_thread { :sure_name } else { none }
}

// "started Thread-1" is a whole message, but "store Thread-1 wrote x" has a logger.
fn Sighting.trust_in_message(self, tokens: [Token]) -> Trust? {
  next = try tokens.get(@end)
  if @is_usual and is_verb(next.text.lower_ascii()) { return :likely_name }
  if @says_thread { :possible_name } else { none }
}

// In "Till - Thread-1 is up" and "join Thread-1 thread=main", the name may be the message's.
fn Sighting.trust_after_logger(self, tokens: [Token]) -> Trust? {
  follows_mark = tokens[@start - 1].kind == :symbol and not tokens[@gap..@start].any(is_level)
  if @says_thread and not follows_mark and not is_field_at(tokens, @end) { return :sure_name }
  if @is_usual or @is_apart { return :likely_name }
  if tokens[@start].text == "[" { :possible_name } else { none }
}

// A logger's name is unbroken, and ends sooner only as in "shop:Thread-1:".
fn logger_end(tokens: [Token], from: Int) -> Int? {
  if (try tokens.get(from)).kind == :symbol or is_field_at(tokens, from) { return none }
  end = unbroken_end(tokens, from)
  for at in from..end {
    if tokens[at].text is "=" | "(" { return none }
    is_between_colons = tokens[at].text == ":" and at + 2 < end and tokens[at + 2].text == ":"
    if is_between_colons and has_thread(tokens[at + 1]) { return at }
  }

  end
}

fn has_thread(token: Token) -> Bool { token.text.lower_ascii().contains("thread") }

// As "started", "wrote" and "the" would.
fn starts_message(token: Token) -> Bool {
  word = token.text.lower_ascii()
  is_verb(word)
    or (is_inflected(word) and not vocabulary.inflected_names.has(word))
    or vocabulary.fillers.has(word)
}
