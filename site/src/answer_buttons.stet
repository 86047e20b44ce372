// The agent's buttons for one stoppage.
import calls
import icons { Icon }
import widgets/dialog
import ../../src/answers
import ../../src/decision { Shown }

pub view AnswerButtons(shown: Shown, times: Str) {
  live number = shown.stoppage.number
  live status = shown.stoppage.status
  live choice = calls.deciding_on(shown)
  var is_disputing = false

  if @status is not :accepted {
    <button
      class="small"
      aria-label="Accept #{@number}"
      on.click={await Server.answers.accept(@choice.seen)}
    >
      <Icon name={icons.check}/>"Accept"
    </button>
  }
  if @status is not :disputed(_) {
    <button
      class="small"
      class.ghost={@status is :accepted}
      aria-label="Dispute #{@number}"
      on.click={@is_disputing = true}
    >
      <Icon name={icons.flag}/>"Dispute"
    </button>
  }
  if @is_disputing {
    <dialog.AlertDialog aria-label="Your dispute" on.close={@is_disputing = false}>
      <form
        on.submit={
          await Server.answers.dispute(@choice.seen, form)
          @is_disputing = false
        }
      >
        <hgroup>
          <h2>"Dispute #{@number} {shown.stoppage.facts.cause.label}"</h2>
          <p>{times}</p>
        </hgroup>
        <div>
          <label>
            "What's wrong with it?" <textarea name="reason" required autofocus></textarea>
          </label>
        </div>
        <footer>
          <button class="primary">"Send the dispute"</button>
          <button type="button" on.click={@is_disputing = false}>"Cancel"</button>
        </footer>
      </form>
    </dialog.AlertDialog>
  }
}
