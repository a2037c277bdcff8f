// The part of Terms that lists release mail that was given up, and sends it again.
import extra/data_table { column }
import widgets/toasts
import ../../src/release_mail { Unsent }
import ./kept_occasion { kept_occasion }

pub view UnsentMail(rows: List<Unsent>) {
  live columns = [
    column("term", "Term", sortable: false),
    column("address", "Address", cell_class: "wrap"),
    column("status", "Status", has_data: false),
  ]
  live table = data_table.table(rows, row => "{row.term} {row.address}", @columns)

  // Only given-up mail is ever queued, so the press after a failure may as well ask afresh.
  live occasion = kept_occasion()

  fn send_again() {
    count = await Server.release_mail.send_again(_occasion: @occasion.value) catch error {
      @occasion.renew()
      fail error
    }

    toasts.show("Trying {count.with_noun("mail", "mails")} again. Each is listed until it's sent.")
  }

  <section>
    <header>
      <hgroup>
        <h2>"Not mailed"</h2>
        <p>
          "These instructors' results were released, but the mail that says so couldn't be sent."
        </p>
      </hgroup>
      <button
        key={@occasion.value}
        disabled={rows.all(row => row.is_being_tried)}
        on.click={await send_again()}
      >
        "Send again"
      </button>
    </header>
    <data_table.Table table={@table} label="Mail that wasn't sent" class="unsent">
      view cell(row, field) {
        if field != "status" {
          "{@table.cell_text(row, field)}"
        } else if row.is_being_tried {
          <span class="status warning">"Being tried again"</span>
        } else {
          <span class="status danger">"Not sent"</span>
        }
      }
    </data_table.Table>
    <data_table.Footer table={@table}/>
  </section>
}
