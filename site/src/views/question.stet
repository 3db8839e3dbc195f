// The question that's asked before unsaved work is replaced.
import widgets/dialog { AlertDialog }

type Answer = pending | replace | cancel

var answer = Answer.cancel

pub fn may_replace() -> Bool {
  @answer = :pending
  await until @answer != :pending
  @answer == :replace
}

pub view Question() {
  if @answer == :pending {
    <AlertDialog
      aria-labelledby="question"
      aria-describedby="question-detail"
      on.close={@answer = :cancel}
    >
      <h2 id="question">"Replace your drawing?"</h2>
      <p id="question-detail">
        "It hasn't been saved as a file. Save keeps a copy that you can open later."
      </p>
      <footer>
        <button autofocus on.click={@answer = :cancel}>"Cancel"</button>
        <button class="danger" on.click={@answer = :replace}>"Replace"</button>
      </footer>
    </AlertDialog>
  }
}
