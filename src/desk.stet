// Puts questions to the two dictionaries, counts the requests and keeps the answers. No other
// module sends a request.
import json { Json }
import tasks
import web { Http }
import ./dictionary { Answer, Dictionary, Entry, Question }
import ./letter

const request_timeout: Duration = 10s
const retry_pause: Duration = 1s

// A dictionary is given up on if it asks for a longer pause, or fails this many questions in a row.
const longest_pause: Duration = 1m
const max_failures_in_a_row = 3

type Service {
  site: web.Site,
  paused_until: MonotonicTime = MonotonicTime.distant_past(),
  failures_in_a_row: Int = 0,
  is_given_up: Bool = false,
}

pub type Desk {
  historical: Service,
  modern: Service,
  pub readonly requests_left: Size,
  pub readonly answers: Map<Question, Answer> = Map(),
  // The latest reason for which each dictionary failed to answer.
  pub readonly troubles: Map<Dictionary, Text> = Map(),
}
  // An answer is never forgotten or replaced, or it could be paid for again.
  claim every method { dictionary.keeps(@answers, old @answers) }
  claim every method { @requests_left <= old @requests_left }

pub fn Desk.new(historical: web.Site, modern: web.Site, allowance: Size) -> Desk {
  claim result.requests_left == allowance

  Desk {
    historical: Service { site: historical },
    modern: Service { site: modern },
    requests_left: allowance,
  }
}

pub fn Desk.has_given_up_on_both(self) -> Bool { @historical.is_given_up and @modern.is_given_up }

// The question has no answer, and only the spent allowance keeps it from getting one.
pub spec fn Desk.cannot_afford(self, question: Question) -> Bool {
  service = if question.dictionary == :historical { @historical } else { @modern }
  @requests_left == 0 and not @answers.has(question) and not service.is_given_up
}

// Returns false if the question stays open, because the allowance is spent or no dictionary is
// left. While one is left, the other's questions fail for free, so that the searches go on without
// it.
pub fn Desk.ask(edit self, question: Question) -> Bool {
  // Every request comes out of the allowance, and none is sent for an answer that's known.
  claim Http.send.calls.size <= old @requests_left
  claim Http.send.calls.size <= old @requests_left - @requests_left
  claim if (old @answers).has(question) { result and Http.send never called }
  claim result or old @requests_left == 0 or @has_given_up_on_both()
  claim result or @cannot_afford(question) or @has_given_up_on_both()
  claim every other: Question {
    if (old self).cannot_afford(other) { @cannot_afford(other) }
  }

  claim if (old self).has_given_up_on_both() { @has_given_up_on_both() }
  claim result == @answers.has(question)

  // No other question is answered along the way.
  claim every other, _ in @answers { other == question or (old @answers).has(other) }

  if @answers.has(question) { return true }
  if @has_given_up_on_both() { return false }
  edit service = if question.dictionary == :historical { @historical } else { @modern }
  if service.is_given_up {
    @answers[question] = :failed
    return true
  }

  if @requests_left == 0 { return false }
  @answers[question] = Answer.entries(service.look_up(question.form, edit @requests_left)) catch e {
    @troubles[question.dictionary] = e.reason
    :failed
  }

  true
}

// `retry_after` is how long to wait before trying again, or none if that wouldn't help.
type Trouble { reason: Text, retry_after: Duration? = none }

fn Service.look_up(edit self, form: Str, edit requests_left: Size) -> List<Entry> {
  entries = @fetch_with_retry(form, edit requests_left) catch trouble {
    @failures_in_a_row += 1
    @is_given_up = @failures_in_a_row >= max_failures_in_a_row
      or (trouble.retry_after is some(pause) and pause > longest_pause)
    fail trouble
  }

  @failures_in_a_row = 0
  entries
}

fn Service.fetch_with_retry(edit self, form: Str, edit requests_left: Size) -> List<Entry> {
  @fetch_after_pause(form, edit requests_left) catch trouble {
    pause = trouble.retry_after else fail trouble
    if pause > longest_pause or requests_left == 0 { fail trouble }
    @fetch_after_pause(form, edit requests_left)
  }
}

// A pause holds for the dictionary's next request, whether that's a retry or a new question.
fn Service.fetch_after_pause(edit self, form: Str, edit requests_left: Size) -> List<Entry> {
  wait = @paused_until - Clock.monotonic()
  if wait > 0s and tasks.sleep(wait) is not :woke {
    fail Trouble { reason: "the wait for it was interrupted" }
  }

  fetch(@site, form, edit requests_left) catch trouble {
    if trouble.retry_after is some(pause) { @paused_until = Clock.monotonic() + pause }
    fail trouble
  }
}

data Reply is Json { entries: List<Entry> }

fn fetch(site: web.Site, form: Str, edit requests_left: Size) -> List<Entry> {
  require requests_left > 0
  claim Http.send.calls.size <= 1 and requests_left == old requests_left - 1

  requests_left -= 1

  // Without :once, the client would resend a GET whose connection closed, and we couldn't count it.
  api = web.Client { site, timeout: request_timeout }
  sent = api.send("/entries?word={form}", web.Request { effect: :once })
  :response(response) = sent else fail Trouble { reason: sent.describe(), retry_after: retry_pause }

  // A 404 is trouble too, or a mistyped address would make every word "not found".
  if response.status != 200 {
    may_pass = response.status is 408 | 429 | 500..=599
    pause = response.retry_after(Clock.now()) else retry_pause
    fail Trouble {
      reason: "it answered with status {response.status}",
      retry_after: if may_pass { pause } else { none },
    }
  }

  reply = json.decode<Reply>(response.body) catch e {
    fail Trouble { reason: "its reply can't be read: {e}" }
  }

  // A dictionary may add near misses, which mustn't pass for exact entries.
  reply.entries.filter(entry => letter.key(entry.headword) == form)
}
