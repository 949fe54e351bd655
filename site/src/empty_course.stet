// What a screen shows until the course has something in it.
import ../../src/account
import ../../src/starter_set

pub view EmptyCourse(message: Str) {
  live is_editor = Server.account.is_editor()

  <div class="empty stack">
    <p>{message}</p>
    if @is_editor == true {
      <p>
        "Enter your own triggers and words, or begin with a set of everyday ones that you can change."
      </p>
      <div><button on.click={await Server.starter_set.load()}>"Load the starter set"</button></div>
    }
  </div>
}
