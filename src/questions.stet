// The questions for the families, and the answers that they've given so far.
import codec
import sha256
import ./lists
import ./problems { Mistake, Problems }
import ./range { Range }

pub data Choice { answer: Text, meaning: Text }

pub data Question {
  id: Text,
  text: Text,
  choices: List<Choice>,  // There are none if the answer is a number.
  rows: List<Int>,        // While it's open, the envelopes with these rows have to wait.
}

// An id depends only on what's asked about. So an answer outlasts changes to other rows, and
// doesn't carry over to a row that has been reworded.
pub fn id(topic: Str, subjects: [Text]) -> Text {
  "{topic}-{codec.hex(sha256.sha256(subjects.join("\n"))[..5])}"
}

pub type Answers = Map<Text, Text>  // by the question's id

pub type Inquiry {
  pub readonly answers: Answers = Map(),
  used: Set<Text> = Set(),
  pub readonly open: List<Question> = [],
  pub readonly suggestions: List<Question> = [],  // These don't hold up the printing.
}

pub fn Inquiry.new() -> Inquiry { Inquiry {} }

// Reads a CSV file with the columns "id" and "answer". A blank answer leaves its question open.
pub fn Inquiry.read_answers(edit self, text: Str) {
  lists.each_row(
    text,
    ["id", "answer"],
    reader => {
      answer = lists.cell(reader, "answer").lower_ascii()
      if not answer.is_empty() { @add_answer(lists.cell(reader, "id").lower_ascii(), answer) }
    },
    _ => {},
  )
}

pub fn Inquiry.add_answer(edit self, question_id: Str, answer: Str) {
  if question_id.is_empty() { fail Mistake { message: "the answer has no id" } }
  earlier = @answers.get_or_insert(question_id, answer)
  if earlier != answer {
    fail Mistake { message: "{question_id} has already been answered \"{earlier}\"" }
  }
}

// Returns the position of the choice that the families made, if they've made one.
pub fn Inquiry.decision(edit self, question: Question) -> Int? {
  claim if succeeds and result is some(at) {
    question.choices.get(at) is some(choice) and @answers.get(question.id) == choice.answer
  }

  answer = copy try @answers.get(question.id)
  @used.add(question.id)
  question.choices.find_where(choice => choice.answer == answer) else {
    expected = question.choices.map(choice => choice.answer).join(", ")
    fail Problems { messages: ["the answer to {question.id} has to be one of: {expected}"] }
  }
}

// For an answer that's read from `answers`. Marks it as used, or refuses it if it isn't a choice.
pub fn Inquiry.accept(edit self, question: Question) { _ = @decision(question) }

pub fn Inquiry.number_or_range(edit self, question: Question) -> Range? {
  answer = copy try @answers.get(question.id)
  @used.add(question.id)
  Range.parse(answer) else fail Problems {
    messages: ["the answer to {question.id} has to be a number, or such as \"2 to 4\""],
  }
}

// Returns the answer to a question that takes one number and no range.
pub fn Inquiry.one_number(edit self, question: Question) -> Int? {
  answer = copy try @answers.get(question.id)
  @used.add(question.id)
  range.read_count(answer)
    else fail Problems { messages: ["the answer to {question.id} has to be one number"] }
}

pub fn Inquiry.suggest(edit self, take question: Question) { @suggestions.push(question) }

pub fn Inquiry.leave_open(edit self, take question: Question) { @open.push(question) }

// Returns the ids of the answers that fit no question.
pub fn Inquiry.unused(self) -> List<Text> { @answers.keys().filter(key => not @used.has(key)) }

// For an answer that other answers, or the lists themselves, show to be wrong.
pub fn contradiction(question: Question, reason: Str) -> Problems {
  Problems {
    messages: ["the answer to {question.id} can't be right, as {reason}. It asks: {question.text}"],
  }
}
