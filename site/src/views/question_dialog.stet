import widgets/dialog
import ../state/questions { Question }

pub view QuestionDialog(question: Question) {
  <dialog.AlertDialog
    class="question"
    aria-labelledby="question-title"
    aria-describedby="question-detail"
    on.close={questions.answer(:back)}
  >
    <h2 id="question-title">{question.title}</h2>
    <p id="question-detail">{question.detail}</p>
    <footer>
      <button autofocus on.click={questions.answer(:back)}>"Go back"</button>
      <button on.click={questions.answer(:second)}>{question.second}</button>
      <button class="primary" on.click={questions.answer(:first)}>{question.first}</button>
    </footer>
  </dialog.AlertDialog>
}
