// A sheet's history, with a field for a remark.
import ../../src/history { Line }

const recent_count = 8

pub view History(id: Text, lines: List<Line>) {
  var shows_all = false

  <section class="history no-print">
    <h2>"History"</h2>
    <form
      class="remark"
      on.submit={
        await Server.history.remark(id, form)
        form.reset()
      }
    >
      <div>
        <input
          name="text"
          aria-label="Remark"
          placeholder="A remark for both sides"
          required
          autocomplete="off"
        />
      </div>
      <button>"Post"</button>
    </form>
    <ol>
      for i, line in lines if @shows_all or i < recent_count {
        <li>
          <time>{line.time}</time>
          <p><b>{line.person}</b>" {line.description}"</p>
          if line.other_sheet_id is some(other_id) {
            <a href="/ships/{other_id}">"Open that sheet"</a>
          }
        </li>
      }
    </ol>
    if lines.size > recent_count and not @shows_all {
      <button class="link" on.click={@shows_all = true}>"Show all {lines.size} entries"</button>
    }
  </section>
}
