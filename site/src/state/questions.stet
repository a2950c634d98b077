// Questions that have two ways to go on, and a way back. `dialog.confirm` has only one of each.

pub type Answer = first | second | back

// `first` and `second` label the ways to go on.
pub data Question { title: Text, detail: Text, first: Text, second: Text }

// A file can finish loading while another question is up, so they wait their turn.
var asked: List<Question> = []
var answers: List<Answer> = []

pub live turn = @answers.size
pub live showing: Question? = @asked.get(@turn)

pub fn ask(question: Question) -> Answer {
  own_turn = @asked.size
  @asked.push(question)
  await until @turn > own_turn
  @answers[own_turn]
}

pub fn answer(given: Answer) {
  if @showing is not none { @answers.push(given) }
}
