import test_tabs
import server/scenarios { anonymous }
import ./account { joined }
import ./main { play }

test "the vocabulary starts empty, and a visitor can't read it" with scenarios, test_tabs {
  play(() => {
    expect joined("nia").open_tab("/").is_visible("There are no words yet.")
    expect anonymous().send(Server.vocabulary.list()) fails e and e.kind is :signed_out
  })
}
